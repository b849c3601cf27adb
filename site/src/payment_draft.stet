// What the form for a payment asks for, as it's being filled in.
import unicode
import ./line_draft { Unfinished }
import ./money
import ./sheet { Id, Payment, Sheet, is_note }
import ./wording

pub data PaymentDraft { from: Id? = none, to: Id? = none, amount: Text = "", note: Text = "" }

// Returns the payment, or fails with the first thing that's wrong.
pub fn PaymentDraft.finish(self, sheet: Sheet) -> Payment fails Unfinished {
  from = on_sheet(@from, sheet) else fail Unfinished { field: "from", advice: "Choose who paid." }
  to = on_sheet(@to, sheet) else fail Unfinished { field: "to", advice: "Choose who was paid." }
  if from == to {
    fail Unfinished { field: "to", advice: wording.same_family_advice }
  }

  amount = money.read_price(@amount)
    else fail Unfinished { field: "amount", advice: wording.price_advice }
  if not is_note(unicode.trim(@note)) {
    fail Unfinished { field: "note", advice: wording.note_advice }
  }

  Payment { from, to, amount, note: @note }
}

// Another tab may have removed a family since it was chosen.
fn on_sheet(chosen: Id?, sheet: Sheet) -> Id? { sheet.family(try chosen)?.id }
