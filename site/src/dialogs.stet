// Which dialog is open.
import ./payment_draft { PaymentDraft }
import ./sheet { Id }

// A dialog that's opened from a row's menu starts with that row chosen.
pub type Dialog =
  | families
  | refund(of: Id?)
  | delivery(of: Id?)
  | brought(by: Id)
  | payment(PaymentDraft)

pub var shown: Dialog? = none

// The families' dialog edits the sheet as it goes. The others are forms, which wait to be sent.
pub live is_form_open = @shown is some(dialog) and dialog is not :families

pub fn open(dialog: Dialog) { @shown = dialog }

pub fn close() { @shown = none }
