// Finds a short list of transfers that brings every balance to zero. A positive balance is owed to
// its family, and a negative one is owed by it.
import ./circles
import ./money { Owed }

part proofs/settling

// `from` and `to` are families' columns.
pub data Transfer { from: Size, to: Size, amount: Owed }

// What making the transfer does to a family's balance.
pub fn Transfer.effect(self, column: Int) -> Int {
  claim result == @amount * (Int(column == @from) - Int(column == @to))

  if @from == @to { return 0 }
  if column == @from { @amount } else if column == @to { -@amount } else { 0 }
}

// Money only goes from a family that owes to one that's owed, so nobody is a go-between.
fn Transfer.is_direct(self, balances: [Int]) -> Bool {
  @from < balances.size and @to < balances.size and balances[@from] < 0 and balances[@to] > 0
}

fn unsettled_count(balances: [Int]) -> Int { balances.count(balance => balance != 0) }

fn Transfer.involves(self, column: Int) -> Bool { column == @from or column == @to }

// Whether one of its families is in no other transfer of the plan.
fn Transfer.is_loose_end(self, plan: [Transfer]) -> Bool {
  plan.count(other => other.involves(@from)) <= 1 or plan.count(other => other.involves(@to)) <= 1
}

// A loop, such as two transfers between the same families, has one more than it needs. Once the
// rest of a plan had been paid, a loop would be too long to keep, and would change under people.
spec fn has_no_loop(plan: [Transfer]) -> Bool {
  decreases plan.size

  plan.is_empty() or any at in 0..plan.size {
    plan[at].is_loose_end(plan) and has_no_loop(plan.without(at))
  }
}

pub spec fn settles(plan: [Transfer], balances: [Int]) -> Bool {
  (every column, balance in balances {
    balance + plan.sum(transfer => transfer.effect(column)) == 0
  })
    and (every transfer in plan { transfer.is_direct(balances) })
    and (plan.is_empty() or plan.size < unsettled_count(balances))
    and has_no_loop(plan)
}

// Making any one transfer of a plan leaves the others as a plan for the new balances.
pub proof fn rest_still_settles(plan: [Transfer], at: Int, before: [Int], after: [Int]) {
  require settles(plan, before) and 0 <= at < plan.size and after.size == before.size
  require every column, balance in after { balance == before[column] + plan[at].effect(column) }
  claim settles(plan.without(at), after)

  spec rest = plan.without(at)
  fewer_make_no_loop(plan, at)
  prove every column, balance in after {
    balance + rest.sum(transfer => transfer.effect(column)) == 0
  }

  is_short(rest, after)
}

// What stays true of a plan, against the balances that it began with, as transfers are taken out.
pub spec fn is_orderly(plan: [Transfer], balances: [Int]) -> Bool {
  has_no_loop(plan) and every transfer in plan { transfer.is_direct(balances) }
}

pub proof fn fewer_are_orderly(plan: [Transfer], at: Int, balances: [Int]) {
  require is_orderly(plan, balances) and 0 <= at < plan.size
  claim is_orderly(plan.without(at), balances)

  fewer_make_no_loop(plan, at)
}

pub proof fn orderly_plan_settles(plan: [Transfer], before: [Int], after: [Int]) {
  require is_orderly(plan, before) and after.size == before.size
  require every column, balance in after {
    balance + plan.sum(transfer => transfer.effect(column)) == 0
  }

  claim settles(plan, after)

  is_short(plan, after)
}

// Making part of a transfer leaves the plan as it was, with what's left of that one.
pub proof fn shrunk_still_settles(
  plan: [Transfer],
  at: Int,
  left: Transfer,
  before: [Int],
  after: [Int],
) {
  require settles(plan, before) and 0 <= at < plan.size and after.size == before.size
  require left.from == plan[at].from and left.to == plan[at].to
  require every column, balance in after {
    balance == before[column] + plan[at].effect(column) - left.effect(column)
  }

  claim settles(plan.with_item_at(at, left), after)

  spec shrunk = plan.with_item_at(at, left)
  sums_make_no_loop(plan, shrunk)
  orderly_plan_settles(shrunk, before, after)
}

// Once people have begun on a plan, a new one would confuse them. So this keeps the `agreed` one
// for as long as it still settles everything.
pub fn plan_for(balances: [Int], agreed: [Transfer]) -> List<Transfer> {
  proved require balances.sum() == 0
  claim settles(result, balances)
  claim if settles(agreed, balances) { result == agreed }

  if still_settles(agreed, balances) { return agreed }
  settle(balances, circles.find(balances))
}

fn still_settles(plan: [Transfer], balances: [Int]) -> Bool {
  claim result == settles(plan, balances)

  for column, balance in balances {
    if balance + plan.sum(transfer => transfer.effect(column)) != 0 { return false }
  }

  plan.all(transfer => transfer.is_direct(balances))
    and (plan.is_empty() or plan.size < unsettled_count(balances))
    and comes_apart(plan)
}

// Takes away loose ends, until nothing is left or only loops are.
fn comes_apart(plan: [Transfer]) -> Bool {
  claim result == has_no_loop(plan)

  var left: List<Transfer> = plan
  while left.find_where(transfer => transfer.is_loose_end(left)) is some(at) {
    invariant has_no_loop(left) == has_no_loop(plan)

    proof fewer_make_no_loop(left, at)
    left.remove(at)
  }

  left.is_empty()
}

// Each transfer clears a debtor or a creditor. The circles only suggest who pays whom, so a wrong
// one could make the plan longer than the shortest, but couldn't leave anyone unsettled.
fn settle(balances: [Int], circle_of: [Int]) -> List<Transfer> {
  proved require balances.sum() == 0
  claim settles(result, balances)

  var left: List<Int> = balances, plan = List<Transfer>()
  while left.find_where(balance => balance < 0) is some(from) {
    invariant every column, balance in balances {
      left[column] == balance + plan.sum(transfer => transfer.effect(column))
        and min(balance, 0) <= left[column] <= max(balance, 0)
    }

    invariant unsettled_count(left) + plan.size <= unsettled_count(balances)
    invariant plan.is_empty() or plan.size < unsettled_count(balances)

    // A family that has been cleared is never used again, so no loop can form.
    invariant clear_in_turn(plan, left)
    decreases unsettled_count(left)

    to = creditor_for(from, left, circle_of)
    amount = min(-left[from], left[to])
    left[from] += amount
    left[to] -= amount
    plan.push(Transfer { from, to, amount })
  }

  proof clearing_makes_no_loop(plan, left)
  plan
}

fn creditor_for(debtor: Size, balances: [Int], circle_of: [Int]) -> Size {
  proved require debtor < balances.size and balances[debtor] < 0 and balances.sum() == 0
  claim result < balances.size and balances[result] > 0

  for column, balance in balances {
    if balance > 0 and circle_of.get(column) == circle_of.get(debtor) { return column }
  }

  balances.find_where(balance => balance > 0) else panic("whatever is owed is owed to someone")
}
