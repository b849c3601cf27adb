// Finds a short list of transfers that brings every balance to zero. A positive balance is owed to
// its family, and a negative one is owed by it.
import ./circles
import ./money { Owed }

// `from` and `to` are families' columns.
pub data Transfer { from: Size, to: Size, amount: Owed }

// What making the transfer does to a family's balance.
pub fn Transfer.effect(self, column: Int) -> Int {
  if @from == @to { return 0 }
  if column == @from { @amount } else if column == @to { -@amount } else { 0 }
}

// Money only goes from a family that owes to one that's owed, so nobody is a go-between.
fn Transfer.is_direct(self, balances: [Int]) -> Bool {
  @from < balances.size and @to < balances.size and balances[@from] < 0 and balances[@to] > 0
}

fn unsettled_count(balances: [Int]) -> Int { balances.count(balance => balance != 0) }

pub spec fn settles(plan: [Transfer], balances: [Int]) -> Bool {
  (every column, balance in balances {
    balance + plan.sum(transfer => transfer.effect(column)) == 0
  })
    and (every transfer in plan { transfer.is_direct(balances) })
    and (plan.is_empty() or plan.size < unsettled_count(balances))
}

// Once people have begun on a plan, a new one would confuse them. So this keeps the `agreed` one
// for as long as it still settles everything.
pub fn plan_for(balances: [Int], agreed: [Transfer]) -> List<Transfer> {
  proved require balances.sum() == 0
  claim settles(result, balances)
  claim if settles(agreed, balances) { result == agreed }

  if still_settles(agreed, balances) { return agreed }
  settle(balances, circles.find(balances))
}

fn still_settles(plan: [Transfer], balances: [Int]) -> Bool {
  claim result == settles(plan, balances)

  for column, balance in balances {
    if balance + plan.sum(transfer => transfer.effect(column)) != 0 { return false }
  }

  plan.all(transfer => transfer.is_direct(balances))
    and (plan.is_empty() or plan.size < unsettled_count(balances))
}

// Each transfer clears a debtor or a creditor. The circles only suggest who pays whom, so a wrong
// one could make the plan longer than the shortest, but couldn't leave anyone unsettled.
fn settle(balances: [Int], circle_of: [Int]) -> List<Transfer> {
  proved require balances.sum() == 0
  claim settles(result, balances)

  var left: List<Int> = balances, plan = List<Transfer>()
  while left.find_where(balance => balance < 0) is some(from) {
    invariant every column, balance in balances {
      left[column] == balance + plan.sum(transfer => transfer.effect(column))
        and min(balance, 0) <= left[column] <= max(balance, 0)
    }

    invariant unsettled_count(left) + plan.size <= unsettled_count(balances)
    invariant plan.is_empty() or plan.size < unsettled_count(balances)
    decreases unsettled_count(left)

    to = creditor_for(from, left, circle_of)
    amount = min(-left[from], left[to])
    left[from] += amount
    left[to] -= amount
    plan.push(Transfer { from, to, amount })
  }

  plan
}

fn creditor_for(debtor: Size, balances: [Int], circle_of: [Int]) -> Size {
  proved require debtor < balances.size and balances[debtor] < 0 and balances.sum() == 0
  claim result < balances.size and balances[result] > 0

  for column, balance in balances {
    if balance > 0 and circle_of.get(column) == circle_of.get(debtor) { return column }
  }

  balances.find_where(balance => balance > 0) else panic("whatever is owed is owed to someone")
}
