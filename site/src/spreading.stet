// Delivery charges and refunds have no cells of their own. They follow other receipts' shares.
import ./money { Price }
import ./rounding { Division, Exact, Rota }

// Spreads a delivery charge in proportion to each family's share of the goods that came with it.
// Returns none if those cost nothing, as when there are none.
pub fn spread_delivery(charge: Price, goods: [Division], family_count: Size) -> Exact? {
  proved require every item in goods { item.shares.size == family_count }
  claim (result is none) == every item in goods { item.exact.amount == 0 }
  claim if result is some(exact) {
    exact.amount == charge
      and exact.parts.size == family_count
      and exact.unit == goods.sum(item => item.exact.amount)
      and every i, part in exact.parts { part == charge * goods.sum(item => item.shares[i]) }
  }

  // A family with no share in any of the goods pays nothing for their delivery.
  claim if result is some(exact) {
    every i, part in exact.parts {
      if every item in goods { item.shares[i] == 0 } { part == 0 }
    }
  }

  var weights = List.filled(family_count, 0)
  for item in goods { weights = added(weights, item.shares) }

  if weights.sum() == 0 { return none }
  Exact.in_proportion(charge, weights)
}

pub fn added(left: [Int], right: [Int]) -> List<Int> {
  proved require left.size == right.size
  claim result.size == left.size and result.sum() == left.sum() + right.sum()
  claim every i, total in result { total == left[i] + right[i] }

  var totals = List<Int>()
  for i, number in left { totals.push(number + right[i]) }
  totals
}

// Sends a refund back in proportion to what each family still has in the receipt, and takes it off
// `stakes`. Going by what's left, and not by the first split, stops rounding from giving a family
// more than it paid over several refunds. Returns none if the refund is more than is left.
pub fn send_back(refund: Price, edit stakes: List<Int>, edit rota: Rota) -> Division? {
  proved require stakes.size == rota.last_turns.size and every stake in stakes { stake >= 0 }
  claim (result is none) == (refund > (old stakes).sum())
  claim if result is none { stakes == old stakes }
  claim rota.rounded == (old rota).rounded + if result is some(division) { [division] } else { [] }
  claim stakes.size == (old stakes).size and rota.last_turns.size == stakes.size
  claim if result is some(division) {
    division.exact.amount == refund
      and division.exact.unit == (old stakes).sum()
      and division.exact.parts == (old stakes).map(stake => refund * stake)
      and stakes.sum() == (old stakes).sum() - refund
      and every i, stake in stakes { stake == (old stakes)[i] - division.shares[i] }
  }

  // Nobody gets back more than they have left in the receipt.
  claim every stake in stakes { stake >= 0 }

  if refund > stakes.sum() { return none }
  division = rota.round(Exact.in_proportion(refund, stakes))
  stakes = added(stakes, division.shares.map(cents => -cents))
  division
}
