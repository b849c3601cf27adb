// What a payment and a let-off promise a parent. None of this runs.
import ../changes { Change }
import ../ledger { Ledger, are_the_same }
import ../postings { Posting, share_of, total_let_off }
import ../settling {
  Transfer, fewer_are_orderly, is_orderly, orderly_plan_settles, rest_still_settles,
  shrunk_still_settles,
}
import ../sheet { Dealing, Family, Payment, Repayment, Sheet, column_of }

part proofs/paying

// The place of a repayment that goes the same way as `paid`, for at least that sum.
spec fn paid_toward(plan: [Repayment], paid: Repayment) -> Size? {
  plan.find_where(
    open => open.from == paid.from and open.to == paid.to and open.amount >= paid.amount
  )
}

// Whether any such repayment has shrunk by the sum or gone, and the others are as they were.
pub spec fn is_paid_toward(after: [Repayment], before: [Repayment], paid: Repayment) -> Bool {
  at = paid_toward(before, paid) else return true
  if before[at] == paid { return after == before.without(at) }
  after.size == before.size and every place, was in before {
    after[place].from == was.from
      and after[place].to == was.to
      and after[place].amount == was.amount - if place == at { paid.amount } else { 0 }
  }
}

// What's left of a plan once each of these has been taken out, or none if one isn't there.
spec fn less(plan: [Repayment], gone: [Repayment]) -> List<Repayment>? {
  decreases gone.size

  last = gone.last() else return plan
  rest = try less(plan, gone[..gone.size - 1])
  rest.without(try rest.find(last))
}

// Whether these repayments have gone from the plan to the record, and fit their families' shares.
pub spec fn is_let_off(before: Sheet, after: Sheet, chosen: [Repayment], books: Ledger) -> Bool {
  identical(after.dealings, before.dealings + chosen.map(open => Dealing.let_off(open)))
    and less(books.repayments_due(), chosen) == some(after.agreed)
    and every open in chosen {
      column_of(before.families, open.from) is some(column)
        and total_let_off(after.dealings, open.from) <= share_of(books.lines, column)
    }
}

spec fn leads_to(sheet: Sheet, change: Change, changed: Sheet) -> Bool {
  changes.apply(sheet, change) returns made and identical(made, changed)
}

// The lines hold every share, and the party's total is their sum.
pub proof fn no_share_changes(
  sheet: Sheet,
  change: Change,
  changed: Sheet,
  before: Ledger,
  after: Ledger,
) {
  require change is (:record_payment(_) | :let_off(_) | :remove_dealing(_))
  require sheet.is_sound() and leads_to(sheet, change, changed)
  require identical(before, Ledger(sheet)) and identical(after, Ledger(changed))
  claim identical(after.lines, before.lines)
}

// A payment moves its two families' balances by its sum. If it's part or all of an open repayment,
// that one shrinks or goes, and the others stay as they were.
pub proof fn paying_alters_nothing_else(
  sheet: Sheet,
  payment: Payment,
  changed: Sheet,
  before: Ledger,
  after: Ledger,
) {
  require sheet.is_sound() and leads_to(sheet, :record_payment(payment), changed)
  require identical(before, Ledger(sheet)) and identical(after, Ledger(changed))

  spec paid = Repayment { from: payment.from, to: payment.to, amount: payment.amount }

  claim every column, family in sheet.families {
    after.balances[column] == before.balances[column] + paid.effect(family.id)
  }

  claim is_paid_toward(after.repayments_due(), before.repayments_due(), paid)

  due = before.repayments_due()
  prove is_paid_toward(changed.agreed, due, paid)
  count_in_full(sheet, changed, [paid], before, after)
  prove every column, family in sheet.families {
    after.balances[column] == before.balances[column] + paid.effect(family.id)
  }

  at = paid_toward(due, paid) else return
  prove every column, family in sheet.families {
    (family.id == paid.from) == (column == before.plan[at].from)
      and (family.id == paid.to) == (column == before.plan[at].to)
  }

  if due[at] == paid {
    rest_still_settles(before.plan, at, before.balances, after.balances)
    keeps_agreed(changed, after, before.plan.without(at))
  } else {
    left = Transfer { ..before.plan[at], amount: due[at].amount - paid.amount }
    shrunk_still_settles(before.plan, at, left, before.balances, after.balances)
    keeps_agreed(changed, after, before.plan.with_item_at(at, left))
  }
}

// Repayments that are let off move the balances as if they'd been paid in full. They go, and the
// others stay as they were.
pub proof fn letting_off_alters_nothing_else(
  sheet: Sheet,
  chosen: List<Repayment>,
  changed: Sheet,
  before: Ledger,
  after: Ledger,
) {
  require sheet.is_sound() and leads_to(sheet, :let_off(chosen), changed)
  require identical(before, Ledger(sheet)) and identical(after, Ledger(changed))
  claim every column, family in sheet.families {
    after.balances[column] == before.balances[column] + chosen.sum(open => open.effect(family.id))
  }

  claim less(before.repayments_due(), chosen) == some(after.repayments_due())

  prove is_let_off(sheet, changed, chosen, before)

  count_in_full(sheet, changed, chosen, before, after)
  spec due = before.repayments_due()
  spec rest = transfers_left(before.plan, due, chosen)
  the_rest_are_orderly(before.plan, due, chosen, sheet.families, before.balances)
  orderly_plan_settles(rest, before.balances, after.balances)
  keeps_agreed(changed, after, rest)
}
