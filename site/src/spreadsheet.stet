// Writes the grid's figures as CSV, for a spreadsheet.
import csv
import ./ledger { Ledger }
import ./sheet { Sheet }
import ./wording

type Amount = Decimal(2)

fn number(cents: Int) -> Text { Amount.units(cents).text() }

pub fn to_csv(books: Ledger, sheet: Sheet) -> Text {
  var writer = csv.Writer.for_people(',')
  count = books.families.size
  writer.write_row(
    ["Receipt", "Note", "Amount", "Paid by"] + books.families.map(family => family.name)
  )
  for line in books.lines {
    note = if line.problem() is none {
      wording.caption(line, sheet).whole()
    } else {
      "Not counted ({sheet.currency.format(line.amount)})"
    }

    payer = sheet.family(line.payer_id)?.name else ""
    writer.write_row(
      [line.name, note, number(line.cost()), payer]
        + List.filled_by(count, column => number(line.cost_to(column)))
    )
  }

  writer.write_row(
    total_row("Share of the party", List.filled_by(count, column => books.cost_to(column)))
  )
  writer.write_row(
    total_row("Paid to shops, less refunds", List.filled_by(count, column => books.paid_by(column)))
  )
  writer.write_row(
    total_row(
      "Repaid to other families",
      List.filled_by(count, column => books.handed_over_by(column)),
    )
  )
  if not books.let_offs().is_empty() {
    writer.write_row(
      total_row("Let off", List.filled_by(count, column => books.let_off_for(column)))
    )
  }

  writer.write_row(total_row("Balance", books.balances))

  // Excel needs this mark to read the file as UTF-8.
  "\u{feff}{writer.take_text()}"
}

fn total_row(label: Str, totals: [Int]) -> List<Text> {
  [label, "", number(totals.sum()), ""] + totals.map(number)
}
