// What the form for a payment asks for, as it's being filled in.
import unicode
import ./changes
import ./forms { Unfinished }
import ./ledger { Ledger }
import ./money { Currency }
import ./refusals { Refusal }
import ./sheet { Id, Payment, Repayment, Sheet, is_note }
import ./wording

pub data PaymentDraft { from: Id? = none, to: Id? = none, amount: Text = "", note: Text = "" }

// The sum has no symbol, so another can be typed over it with one or without.
pub fn PaymentDraft.of(open: Repayment, currency: Currency) -> PaymentDraft {
  amount = currency.format(open.amount).replace(currency.symbol, "")
  PaymentDraft { from: open.from, to: open.to, amount }
}

// Returns the payment, or fails with the first thing that's wrong.
pub fn PaymentDraft.finish(self, sheet: Sheet) -> Payment fails Unfinished {
  from = on_sheet(@from, sheet) else fail Unfinished { field: :from, advice: "Choose who paid." }
  to = on_sheet(@to, sheet) else fail Unfinished { field: :to, advice: "Choose who was paid." }
  if from == to {
    fail Unfinished { field: :to, advice: Refusal.same_family.advice(sheet.currency) }
  }

  amount = money.read_price(@amount)
    else fail Unfinished { field: :amount, advice: wording.price_advice }
  if not is_note(unicode.trim(@note)) {
    fail Unfinished { field: :note, advice: Refusal.long_note.advice(sheet.currency) }
  }

  Payment { from, to, amount, note: @note }
}

// Another tab may have removed a family since it was chosen.
fn on_sheet(chosen: Id?, sheet: Sheet) -> Id? { sheet.family(try chosen)?.id }

// The note makes no difference to this, so the warning stays while that's being mended.
pub fn PaymentDraft.needs_warning(self, books: Ledger, sheet: Sheet) -> Bool {
  payment = PaymentDraft { ..self, note: "" }.finish(sheet) catch _ { return false }
  changes_others(payment, books, sheet)
}

// Whether an open repayment between any other pair of families would change or go. A payment that
// would be refused changes nothing.
pub fn changes_others(payment: Payment, books: Ledger, sheet: Sheet) -> Bool {
  after = changes.due_after(sheet, payment) catch _ { return false }
  books.repayments_due().any(
    open => not (open.involves(payment.from) and open.involves(payment.to)) and not after.has(open)
  )
}
