// The repayments as a checklist, and as a message for the families' group chat.
import ./changes { Change }
import ./ledger { Ledger }
import ./money { Currency }
import ./postings { Posting }
import ./sheet { Repayment, Sheet }
import ./statements { standing }

// A repayment under this isn't worth collecting.
pub const small_sum = 1_00

pub data Step { repayment: Repayment, is_paid: Bool }

pub spec fn with_mark(steps: [Step], is_paid: Bool) -> List<Repayment> {
  steps.filter(step => step.is_paid == is_paid).map(step => step.repayment)
}

// The change that ticks or unticks the step.
pub fn Step.mark(self, is_paid: Bool, books: Ledger) -> Change {
  if is_paid { :tick(@repayment, books.repayments_due()) } else { :untick(@repayment) }
}

// A step keeps its place when it's ticked, so a second click can't land on another one.
pub fn checklist(books: Ledger, sheet: Sheet) -> List<Step> {
  // What's ticked is what's on record, and what isn't is the plan, each as often as it's there.
  claim is_permutation(with_mark(result, true), sheet.repaid)
  claim if books.repayments_due() returns due { is_permutation(with_mark(result, false), due) }

  paid = sheet.repaid.map(repayment => Step { repayment, is_paid: true })
  due = books.repayments_due().map(repayment => Step { repayment, is_paid: false })
  prove with_mark(paid + due, true) == sheet.repaid
  prove with_mark(paid + due, false) == books.repayments_due()
  in_order(paid + due)
}

// Of two ticked steps that are alike, unticking either would clear the lower box. A second click
// would then take back both, so only the lower one can be unticked.
pub fn is_locked(steps: [Step], at: Size) -> Bool {
  steps[at].is_paid and steps.get(at + 1) == steps[at]
}

// What a step's box is known by: its repayment, and how many like it are above. By position alone,
// a box could become another repayment between a press and its release.
pub fn box_key(steps: [Step], at: Size) -> (Repayment, Size) {
  repayment = steps[at].repayment
  (repayment, steps[..at].count(step => step.repayment == repayment))
}

// The open repayments that are small, in the list's order.
pub fn small_repayments(steps: [Step]) -> List<Repayment> {
  steps
    .filter(step => not step.is_paid and step.repayment.amount < small_sum)
    .map(step => step.repayment)
}

fn in_order(steps: [Step]) -> List<Step> {
  claim every is_paid: Bool {
    is_permutation(with_mark(result, is_paid), with_mark(steps, is_paid))
  }

  sorted = steps.sorted_by(step => (step.repayment.from, step.repayment.to, step.repayment.amount))

  // This holds of the ticked steps and of the open ones.
  proof sorting_keeps_marks(sorted, steps, true)
  proof sorting_keeps_marks(sorted, steps, false)
  sorted
}

proof fn sorting_keeps_marks(sorted: [Step], steps: [Step], is_paid: Bool) {
  require is_permutation(sorted, steps)
  claim is_permutation(with_mark(sorted, is_paid), with_mark(steps, is_paid))
}

pub fn describe(repayment: Repayment, sheet: Sheet) -> Text {
  from = sheet.family(repayment.from) else panic("a repayment's families are on the sheet")
  to = sheet.family(repayment.to) else panic("a repayment's families are on the sheet")
  "{from.name} pays {to.name} {sheet.currency.format(repayment.amount)}"
}

// A line of "Also on record".
pub fn describe_posting(posting: Posting, books: Ledger, currency: Currency) -> Text {
  (from, to) = (books.families[posting.from].name, books.families[posting.to].name)
  match posting.dealing {
    :payment(paid) => {
      note = if paid.note.is_empty() { "" } else { " ({paid.note})" }
      "{from} paid {to} {currency.format(paid.amount)}{note}"
    }
    :let_off(given_up) => {
      counts = if posting.cents == given_up.amount {
        ""
      } else {
        " (counts as {currency.format(posting.cents)})"
      }

      "{to} let {from} off {currency.format(given_up.amount)}{counts}"
    }
  }
}

// Says how much is left to do, above the checklist.
pub fn lead(books: Ledger) -> Text {
  claim if result == "All square. Every balance is exactly zero." {
    books.counts_every_row() and every balance in books.balances { balance == 0 }
  }

  match books.plan.size {
    0 if books.left_out_count() > 0 => "Nothing to repay on the rows counted so far."
    0 => "All square. Every balance is exactly zero."
    1 => "One repayment brings every balance to zero."
    else => "{books.plan.size} repayments bring every balance to zero. Tick each one as it's made."
  }
}

// Warns that the figures are incomplete, if they are.
pub fn caveat(books: Ledger) -> Text? {
  match books.left_out_count() {
    0 => none
    1 => "1 row isn't counted yet, so these figures may change."
    else => "{books.left_out_count()} rows aren't counted yet, so these figures may change."
  }
}

pub fn message(books: Ledger, sheet: Sheet) -> Text {
  currency = sheet.currency
  title = if sheet.title.is_empty() { "The party" } else { sheet.title }
  var rows: List<Text> = ["{title}: {currency.format(books.total())} in all", ""]
  for column, family in books.families {
    share = currency.format(books.cost_to(column))
    paid = currency.format(books.paid_by(column))
    rows.push(
      "{family.name} {standing(books.balances[column], books, currency)} (share {share}, spent {paid})"
    )
  }

  rows.push("")
  for step in checklist(books, sheet).sorted_by(step => step.is_paid) {
    rows.push("• {describe(step.repayment, sheet)}{if step.is_paid { " (done)" } else { "" }}")
  }

  for posting in books.posted { rows.push("• {describe_posting(posting, books, currency)}") }
  if caveat(books) is some(warning) { rows.push(warning) }
  rows.join("\n")
}
