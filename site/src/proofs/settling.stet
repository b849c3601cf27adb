// Why a plan without loops is short, and stays so as it's paid.
part of settling

proof fn fewer_make_no_loop(plan: [Transfer], gone: Int) {
  require 0 <= gone < plan.size
  decreases plan.size
  claim if has_no_loop(plan) { has_no_loop(plan.without(gone)) }

  prove every at in 0..plan.size {
    if at != gone and plan[at].is_loose_end(plan) and has_no_loop(plan.without(at)) {
      has_no_loop(plan.without(gone))
    }
  } by {
    spec rest = plan.without(gone)
    spec gone_after = if gone < at { gone } else { gone - 1 }
    spec at_after = if at < gone { at } else { at - 1 }
    fewer_make_no_loop(plan.without(at), gone_after)
    prove identical(plan.without(at).without(gone_after), rest.without(at_after))
  }
}

// A loop is a matter of who pays whom, and not of how much.
proof fn sums_make_no_loop(plan: [Transfer], other: [Transfer]) {
  require other.size == plan.size and every at, transfer in plan {
    other[at].from == transfer.from and other[at].to == transfer.to
  }

  decreases plan.size
  claim if has_no_loop(plan) { has_no_loop(other) }

  prove every at in 0..plan.size {
    if plan[at].is_loose_end(plan) and has_no_loop(plan.without(at)) { has_no_loop(other) }
  } by {
    sums_make_no_loop(plan.without(at), other.without(at))
  }
}

// Whether each transfer cleared one of its families, who is then in no later one.
spec fn clear_in_turn(plan: [Transfer], left: [Int]) -> Bool {
  every at, transfer in plan {
    is_cleared(transfer.from, plan, at, left) or is_cleared(transfer.to, plan, at, left)
  }
}

spec fn is_cleared(column: Int, plan: [Transfer], at: Int, left: [Int]) -> Bool {
  0 <= column < left.size
    and left[column] == 0
    and every later, transfer in plan { later <= at or not transfer.involves(column) }
}

proof fn clearing_makes_no_loop(plan: [Transfer], left: [Int]) {
  require clear_in_turn(plan, left)
  decreases plan.size
  claim has_no_loop(plan)

  if plan.is_empty() { return }
  clearing_makes_no_loop(plan[1..], left)
}

proof fn is_short(plan: [Transfer], balances: [Int]) {
  require has_no_loop(plan) and every transfer in plan { transfer.is_direct(balances) }
  decreases plan.size
  claim plan.is_empty() or plan.size < unsettled_count(balances)

  prove every at in 0..plan.size {
    if plan[at].is_loose_end(plan) and has_no_loop(plan.without(at)) {
      plan.size < unsettled_count(balances)
    }
  } by {
    spec end = plan[at]
    spec alone = if plan.count(other => other.involves(end.from)) <= 1 { end.from } else { end.to }
    spec others = balances.with_item_at(alone, 0)
    prove plan.without(at).count(other => other.involves(alone)) == 0
    is_short(plan.without(at), others)
  }
}
