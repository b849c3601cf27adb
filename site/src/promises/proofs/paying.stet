// Why something new on record moves the balances by just its sum, and leaves a plan that settles.
part of paying

proof fn count_in_full(
  sheet: Sheet,
  changed: Sheet,
  added: [Repayment],
  before: Ledger,
  after: Ledger,
) {
  spec count = sheet.dealings.size

  require sheet.is_sound() and changed.is_sound()
  require identical(before, Ledger(sheet)) and identical(after, Ledger(changed))
  require identical(changed, Sheet { ..sheet, dealings: changed.dealings, agreed: changed.agreed })
  require changed.dealings.size == count + added.size
    and identical(changed.dealings[..count], sheet.dealings)
  require every at, repayment in added { changed.dealings[count + at].repayment() == repayment }
  require every at, repayment in added {
    every column, family in sheet.families {
      if changed.dealings[count + at] is :let_off(_) and family.id == repayment.from {
        total_let_off(changed.dealings, family.id) <= share_of(before.lines, column)
      }
    }
  }

  claim every column, family in sheet.families {
    after.balances[column]
      == before.balances[column] + added.sum(repayment => repayment.effect(family.id))
  }

  prove identical(after.lines, before.lines)
  prove identical(after.ticked, before.ticked)
  prove identical(after.posted[..count], before.posted)
  prove every at, repayment in added { after.posted[count + at].cents == repayment.amount } by {
    older_come_to_less(changed.dealings, count + at)
  }

  prove every column, family in sheet.families {
    after.posted[count..].sum(posting => posting.effect(column))
      == added.sum(repayment => repayment.effect(family.id))
  } by {
    have_one_effect(after.posted[count..], added, sheet.families, column)
  }
}

proof fn older_come_to_less(dealings: [Dealing], at: Int) {
  require 0 <= at < dealings.size
  claim if dealings[at] is :let_off(given_up) {
    total_let_off(dealings[..at], given_up.from) + given_up.amount
      <= total_let_off(dealings, given_up.from)
  }

  if at < dealings.size - 1 { older_come_to_less(dealings[..dealings.size - 1], at) }
}

proof fn have_one_effect(
  posted: [Posting],
  repayments: [Repayment],
  families: [Family],
  column: Int,
) {
  require families.all_distinct(family => family.id) and 0 <= column < families.size
  require posted.size == repayments.size and every at, posting in posted {
    posting.from < families.size
      and families[posting.from].id == repayments[at].from
      and posting.to < families.size
      and families[posting.to].id == repayments[at].to
      and posting.cents == repayments[at].amount
  }

  claim posted.sum(posting => posting.effect(column))
    == repayments.sum(repayment => repayment.effect(families[column].id))

  if posted.is_empty() { return }
  have_one_effect(posted[..posted.size - 1], repayments[..repayments.size - 1], families, column)
}

proof fn keeps_agreed(sheet: Sheet, books: Ledger, agreed: [Transfer]) {
  require sheet.is_sound() and identical(books, Ledger(sheet))
  require are_the_same(agreed, sheet.agreed, sheet.families)
    and settling.settles(agreed, books.balances)
  claim books.repayments_due() == sheet.agreed

  prove books.plan == agreed
}

// This is `less`, for the transfers that `due` was made from.
spec fn transfers_left(plan: [Transfer], due: [Repayment], gone: [Repayment]) -> List<Transfer> {
  decreases gone.size

  last = gone.last() else return plan
  earlier = gone[..gone.size - 1]
  rest = transfers_left(plan, due, earlier)
  if less(due, earlier) is some(open) and open.find(last) is some(at) and at < rest.size {
    rest.without(at)
  } else {
    rest
  }
}

proof fn the_rest_are_orderly(
  plan: [Transfer],
  due: [Repayment],
  gone: [Repayment],
  families: [Family],
  balances: [Int],
) {
  require families.all_distinct(family => family.id) and are_the_same(plan, due, families)
  require is_orderly(plan, balances)
  decreases gone.size

  spec rest = transfers_left(plan, due, gone)

  claim if less(due, gone) is some(open) {
    are_the_same(rest, open, families)
      and is_orderly(rest, balances)
      and every column, family in families {
        rest.sum(transfer => transfer.effect(column))
            + gone.sum(repayment => repayment.effect(family.id))
          == plan.sum(transfer => transfer.effect(column))
      }
  }

  last = gone.last() else return
  spec earlier = gone[..gone.size - 1]
  the_rest_are_orderly(plan, due, earlier, families, balances)
  still_open = less(due, earlier) else return
  at = still_open.find(last) else return
  fewer_are_orderly(transfers_left(plan, due, earlier), at, balances)
}
