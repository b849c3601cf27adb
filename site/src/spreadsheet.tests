import ./generated { Step, edited }
import ./money { Currency }

test "every row's amount is in the file, as a figure if it's counted and else in its note" (
  steps: List<Step>,
  currency: Currency,
) {
  sheet = Sheet { ..edited(steps), currency }
  books = Ledger(sheet)
  rows = csv.rows(to_csv(books, sheet), ',')
  for at, line in books.lines {
    row = rows[at + 1]
    if line.outcome is :counted(_, _) {
      expect money.read_price(row[2].replace("-", "")) == line.amount
    } else {
      expect row[1] == "Not counted ({currency.format(line.amount)})"
      expect row[2] == "0.00" and row[4..].all(figure => figure == "0.00")
    }
  }
}

test "each family's totals add up to its balance, with a row for let-offs just if there are any" (
  steps: List<Step>,
) {
  sheet = edited(steps)
  books = Ledger(sheet)
  totals = csv.rows(to_csv(books, sheet), ',')[books.lines.size + 1..]
  expect (totals[totals.size - 2][0] == "Let off")
    == sheet.dealings.any(dealing => dealing is :let_off(_))
  for column in 0..sheet.families.size {
    cents = totals.map(row => Amount.read(row[4 + column])?.units else panic("it's a figure"))
    expect cents[1..cents.size - 1].sum() - cents[0] == cents.last()
  }
}
