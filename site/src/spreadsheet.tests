import test_tabs { open_tab }
import ./generated { Edit, edited }
import ./helpers { csv_lines, open_sheet, three, with_uncounted_cake }
import ./money { Currency }

test "the spreadsheet has every share and total" with test_tabs {
  tab = open_tab("/")
  rows = csv_lines(tab)
  expect tab.downloads()[0].body.starts_with("\u{feff}")
  expect rows[0] == "Receipt,Note,Amount,Paid by,Okafor,Lindqvist,Park,Rivera"
  expect rows[6..] == [
    `"Unopened pack","Refund on Balloons","-6.00","Park","-1.50","-1.50","-1.50","-1.50"`,
    "Party shop delivery,Delivery of Party bags and Balloons,7.95,Park,2.39,1.32,2.38,1.86",
    "Share of the party,,535.54,,141.09,103.11,171.08,120.26",
    `"Paid to shops, less refunds",,535.54,,240.00,150.00,81.54,64.00`,
    "Repaid to other families,,0.00,,0.00,0.00,0.00,0.00",
    `"Balance","","0.00","","98.91","46.89","-89.54","-56.26"`,
  ]
}

test "the spreadsheet gives the amount of a row that isn't counted, but doesn't add it in"
    with test_tabs {
  tab = open_sheet(with_uncounted_cake(three, 90_00))
  expect csv_lines(tab)[2..4] == [
    "Cake,Not counted ($45.00),0.00,Bell,0.00,0.00,0.00",
    "Share of the party,,90.00,,30.00,30.00,30.00",
  ]
}

test "every row's amount is in the file, as a figure if it's counted and else in its note" (
  edits: List<Edit>,
  currency: Currency,
) {
  sheet = Sheet { ..edited(edits), currency }
  books = Ledger(sheet)
  rows = csv.rows(to_csv(books, sheet), ',')
  for at, line in books.lines {
    row = rows[at + 1]
    if line.outcome is :counted(_, _) {
      expect money.read_price(row[2].replace("-", "")) == line.amount
    } else {
      expect row[1] == "Not counted ({currency.format(line.amount)})"
      expect row[2] == "0.00" and row[4..].all(figure => figure == "0.00")
    }
  }
}

test "each family's totals add up to its balance, with a row for let-offs just if there are any" (
  edits: List<Edit>,
) {
  sheet = edited(edits)
  books = Ledger(sheet)
  totals = csv.rows(to_csv(books, sheet), ',')[books.lines.size + 1..]
  expect (totals[totals.size - 2][0] == "Let off")
    == sheet.dealings.any(dealing => dealing is :let_off(_))
  for column in 0..sheet.families.size {
    cents = totals.map(row => Amount.read(row[4 + column])?.units else panic("it's a figure"))
    expect cents[1..cents.size - 1].sum() - cents[0] == cents.last()
  }
}
