import ./generated { Step, edited }
import ./money { Currency }

test "every row's amount is in the file, as a figure if it's counted and else in its note" (
  steps: List<Step>,
  currency: Currency,
) {
  sheet = Sheet { ..edited(steps), currency }
  books = Ledger(sheet)
  rows = csv.rows(to_csv(books, sheet), ',')
  for at, line in books.lines {
    row = rows[at + 1]
    if line.outcome is :counted(_, _) {
      expect money.read_price(row[2].replace("-", "")) == line.amount
    } else {
      expect row[1] == "Not counted ({currency.format(line.amount)})"
      expect row[2] == "0.00" and row[4..].all(figure => figure == "0.00")
    }
  }
}
