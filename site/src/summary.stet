// The repayments as a checklist, and as a message for the families' group chat.
import ./ledger { Ledger }
import ./sheet { Repayment, Sheet }
import ./statements { standing }

pub data Step { repayment: Repayment, is_paid: Bool }

// A step keeps its place when it's ticked, so a second click can't land on another one.
pub fn checklist(books: Ledger, sheet: Sheet) -> List<Step> {
  paid = sheet.repaid.map(repayment => Step { repayment, is_paid: true })
  due = books.repayments_due().map(repayment => Step { repayment, is_paid: false })
  (paid + due).sorted_by(step => (step.repayment.from, step.repayment.to, step.repayment.amount))
}

pub fn describe(repayment: Repayment, sheet: Sheet) -> Text {
  from = sheet.family(repayment.from) else panic("a repayment's families are on the sheet")
  to = sheet.family(repayment.to) else panic("a repayment's families are on the sheet")
  "{from.name} pays {to.name} {sheet.currency.format(repayment.amount)}"
}

// Warns that the figures are incomplete, if they are.
pub fn caveat(books: Ledger) -> Text? {
  match books.left_out_count() {
    0 => none
    1 => "1 row isn't counted yet, so these figures may change."
    else => "{books.left_out_count()} rows aren't counted yet, so these figures may change."
  }
}

pub fn message(books: Ledger, sheet: Sheet) -> Text {
  currency = sheet.currency
  title = if sheet.title.is_empty() { "The party" } else { sheet.title }
  var rows: List<Text> = ["{title}: {currency.format(books.total())} in all", ""]
  for column, family in books.families {
    share = currency.format(books.cost_to(column))
    paid = currency.format(books.paid_by(column))
    rows.push(
      "{family.name} {standing(books.balances[column], currency)} (share {share}, spent {paid})"
    )
  }

  rows.push("")
  for step in checklist(books, sheet) {
    rows.push("• {describe(step.repayment, sheet)}{if step.is_paid { " (done)" } else { "" }}")
  }

  if caveat(books) is some(warning) { rows.push(warning) }
  rows.join("\n")
}
