// The repayments as a checklist, and as a message for the families' group chat.
import ./changes { Change }
import ./ledger { Ledger }
import ./money { Currency }
import ./postings { Posting }
import ./sheet { Repayment, Sheet }
import ./statements { standing }

// A repayment under this isn't worth collecting.
pub const small_sum = 1_00

// One line of the checklist.
pub data Checkbox { repayment: Repayment, is_ticked: Bool }

pub spec fn repayments_in(boxes: [Checkbox], is_ticked: Bool) -> List<Repayment> {
  boxes.filter(box => box.is_ticked == is_ticked).map(box => box.repayment)
}

// The change that ticks or unticks the box.
pub fn Checkbox.change_to(self, is_ticked: Bool, books: Ledger) -> Change {
  if is_ticked { :tick(@repayment, books.repayments_due()) } else { :untick(@repayment) }
}

// A box keeps its place when it's ticked, so a second click can't land on another one.
pub fn checklist(books: Ledger, sheet: Sheet) -> List<Checkbox> {
  // What's ticked is what's on record, and what isn't is the plan, each as often as it's there.
  claim is_permutation(repayments_in(result, true), sheet.repaid)
  claim if books.repayments_due() returns due { is_permutation(repayments_in(result, false), due) }

  ticked = sheet.repaid.map(repayment => Checkbox { repayment, is_ticked: true })
  due = books.repayments_due().map(repayment => Checkbox { repayment, is_ticked: false })
  prove repayments_in(ticked + due, true) == sheet.repaid
  prove repayments_in(ticked + due, false) == books.repayments_due()
  in_order(ticked + due)
}

// Of two ticked boxes that are alike, unticking either would clear the lower one. A second click
// would then take back both, so only the lower one can be unticked.
pub fn is_locked(boxes: [Checkbox], at: Size) -> Bool {
  boxes[at].is_ticked and boxes.get(at + 1) == boxes[at]
}

// What a box is known by: its repayment, and how many like it are above. By position alone, a box
// could become another repayment between a press and its release.
pub fn box_key(boxes: [Checkbox], at: Size) -> (Repayment, Size) {
  repayment = boxes[at].repayment
  (repayment, boxes[..at].count(box => box.repayment == repayment))
}

// The open repayments that are small, in the list's order.
pub fn small_repayments(boxes: [Checkbox]) -> List<Repayment> {
  boxes
    .filter(box => not box.is_ticked and box.repayment.amount < small_sum)
    .map(box => box.repayment)
}

fn in_order(boxes: [Checkbox]) -> List<Checkbox> {
  claim every is_ticked: Bool {
    is_permutation(repayments_in(result, is_ticked), repayments_in(boxes, is_ticked))
  }

  sorted = boxes.sorted_by(box => (box.repayment.from, box.repayment.to, box.repayment.amount))

  // This holds of the ticked boxes.
  proof sorting_keeps_ticks(sorted, boxes, true)

  // It holds of the open ones too.
  proof sorting_keeps_ticks(sorted, boxes, false)
  sorted
}

proof fn sorting_keeps_ticks(sorted: [Checkbox], boxes: [Checkbox], is_ticked: Bool) {
  require is_permutation(sorted, boxes)
  claim is_permutation(repayments_in(sorted, is_ticked), repayments_in(boxes, is_ticked))
}

pub fn describe(repayment: Repayment, sheet: Sheet) -> Text {
  from = sheet.family(repayment.from) else panic("a repayment's families are on the sheet")
  to = sheet.family(repayment.to) else panic("a repayment's families are on the sheet")
  "{from.name} pays {to.name} {sheet.currency.format(repayment.amount)}"
}

// A line of "Also on record".
pub fn describe_posting(posting: Posting, books: Ledger, currency: Currency) -> Text {
  (from, to) = (books.families[posting.from].name, books.families[posting.to].name)
  match posting.dealing {
    :payment(paid) => {
      note = if paid.note.is_empty() { "" } else { " ({paid.note})" }
      "{from} paid {to} {currency.format(paid.amount)}{note}"
    }
    :let_off(given_up) => {
      counts = if posting.cents == given_up.amount {
        ""
      } else {
        " (counts as {currency.format(posting.cents)})"
      }

      "{to} let {from} off {currency.format(given_up.amount)}{counts}"
    }
  }
}

// Says how much is left to do, above the checklist.
pub fn lead(books: Ledger) -> Text {
  claim if result == "All square. Every balance is exactly zero." {
    books.counts_every_row() and every balance in books.balances { balance == 0 }
  }

  match books.plan.size {
    0 if books.left_out_count() > 0 => "Nothing to repay on the rows counted so far."
    0 => "All square. Every balance is exactly zero."
    1 => "One repayment brings every balance to zero."
    else => "{books.plan.size} repayments bring every balance to zero. Tick each one as it's made."
  }
}

// Warns that the figures are incomplete, if they are.
pub fn caveat(books: Ledger) -> Text? {
  match books.left_out_count() {
    0 => none
    1 => "1 row isn't counted yet, so these figures may change."
    else => "{books.left_out_count()} rows aren't counted yet, so these figures may change."
  }
}

pub fn message(books: Ledger, sheet: Sheet) -> Text {
  currency = sheet.currency
  title = if sheet.title.is_empty() { "The party" } else { sheet.title }
  var rows: List<Text> = ["{title}: {currency.format(books.total())} in all", ""]
  for column, family in books.families {
    share = currency.format(books.cost_to(column))
    paid = currency.format(books.paid_by(column))
    rows.push(
      "{family.name} {standing(books.balances[column], books, currency)} (share {share}, spent {paid})"
    )
  }

  rows.push("")
  for box in checklist(books, sheet).sorted_by(box => box.is_ticked) {
    rows.push("• {describe(box.repayment, sheet)}{if box.is_ticked { " (done)" } else { "" }}")
  }

  for posting in books.posted { rows.push("• {describe_posting(posting, books, currency)}") }
  if caveat(books) is some(warning) { rows.push(warning) }
  rows.join("\n")
}
