// Writes the grid's figures as CSV, for a spreadsheet.
import csv
import ./ledger { Ledger }
import ./sheet { Sheet }
import ./totals { Total }
import ./wording

type Amount = Decimal(2)

fn number(cents: Int) -> Text { Amount.units(cents).text() }

pub fn to_csv(books: Ledger, sheet: Sheet) -> Text {
  var writer = csv.Writer.for_people(',')
  count = books.families.size
  writer.write_row(
    ["Receipt", "Note", "Amount", "Paid by"] + books.families.map(family => family.name)
  )
  for line in books.lines {
    note = if line.problem() is none {
      wording.caption(line, sheet).whole()
    } else {
      "Not counted ({sheet.currency.format(line.amount)})"
    }

    payer = sheet.family(line.payer_id)?.name else ""
    writer.write_row(
      [line.name, note, number(line.cost()), payer]
        + List.filled_by(count, column => number(line.cost_to(column)))
    )
  }

  for total in Total.all {
    if not total.is_in_file(books) { continue }
    figures = total.by_family(books)
    writer.write_row([total.label, "", number(figures.sum()), ""] + figures.map(number))
  }

  // Excel needs this mark to read the file as UTF-8.
  "\u{feff}{writer.take_text()}"
}
