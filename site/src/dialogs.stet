// Which dialog is open.
import ./payment_draft { PaymentDraft }
import ./sheet { Id }

// A dialog that's opened from a row's menu starts with that row chosen.
pub type Dialog =
  | families
  | refund(of: Id?)
  | delivery(of: Id?)
  | brought(by: Id)
  | payment(PaymentDraft)

pub var shown: Dialog? = none

pub fn open(dialog: Dialog) { @shown = dialog }

pub fn close() { @shown = none }
