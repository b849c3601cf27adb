// Delivery charges and refunds have no cells of their own. They follow other receipts' shares.
import ./lines { RefundRule }
import ./money { Price }
import ./promises { fits_split, follows_split }
import ./rounding { Division, Exact, Rota }

// Spreads a delivery charge in proportion to each family's share of the goods that came with it.
// Returns none if those cost nothing, as when there are none.
pub fn spread_delivery(charge: Price, goods: [Division], family_count: Size) -> Exact? {
  proved require every item in goods { item.shares.size == family_count }
  claim (result is none) == every item in goods { item.exact.amount == 0 }
  claim if result is some(exact) {
    exact.amount == charge
      and exact.parts.size == family_count
      and exact.unit == goods.sum(item => item.exact.amount)
      and every i, part in exact.parts { part == charge * goods.sum(item => item.shares[i]) }
  }

  // A family with no share in any of the goods pays nothing for their delivery.
  claim if result is some(exact) {
    every i, part in exact.parts {
      if every item in goods { item.shares[i] == 0 } { part == 0 }
    }
  }

  var weights = List.filled(family_count, 0)
  for item in goods { weights = added(weights, item.shares) }

  if weights.sum() == 0 { return none }
  Exact.in_proportion(charge, weights)
}

// Spreads a delivery charge in equal parts, over the families that aren't exempt from it. Returns
// none if they all are.
pub fn spread_equally(charge: Price, are_exempt: [Bool]) -> Exact? {
  claim (result is none) == every is_exempt in are_exempt { is_exempt }
  claim if result is some(exact) {
    exact.amount == charge
      and exact.parts.size == are_exempt.size
      and exact.unit == are_exempt.count(is_exempt => not is_exempt)
      and every i, part in exact.parts {
        part == if are_exempt[i] { 0 } else { charge }
      }
  }

  weights = are_exempt.map(is_exempt => Int(not is_exempt))
  if weights.sum() == 0 { return none }
  Exact.in_proportion(charge, weights)
}

pub fn added(left: [Int], right: [Int]) -> List<Int> {
  proved require left.size == right.size
  claim result.size == left.size and result.sum() == left.sum() + right.sum()
  claim every i, total in result { total == left[i] + right[i] }

  var totals = List<Int>()
  for i, number in left { totals.push(number + right[i]) }
  totals
}

// Sends a refund back, and takes it off `stakes`, which is what each family still has in the
// receipt. It follows `split`, the receipt's exact shares, if it can. Otherwise it goes by the
// stakes, which stops rounding from giving a family more than it paid over several refunds. Returns
// none if the refund is more than is left.
pub fn send_back(
  refund: Price,
  split: Exact,
  edit stakes: List<Int>,
  edit rota: Rota,
) -> (Division, RefundRule)? {
  proved require stakes.size == rota.last_turns.size and every stake in stakes { stake >= 0 }
  proved require split.parts.size == stakes.size and split.amount > 0
  claim (result is none) == (refund > (old stakes).sum())
  claim if result is none { stakes == old stakes }
  claim rota.rounded
    == (old rota).rounded + if result is some((division, _)) { [division] } else { [] }
  claim stakes.size == (old stakes).size and rota.last_turns.size == stakes.size
  claim if result is some((division, _)) {
    division.exact.amount == refund
      and division.shares.size == stakes.size
      and stakes.sum() == (old stakes).sum() - refund
      and every i, stake in stakes { stake == (old stakes)[i] - division.shares[i] }
  }

  claim if result is some((division, rule)) {
    if fits_split(refund, split, old stakes) {
      rule == :original_split and follows_split(division, refund, split)
    } else {
      rule == :what_is_left
        and division.exact.unit == (old stakes).sum()
        and division.exact.parts == (old stakes).map(stake => refund * stake)
    }
  }

  // Nobody gets back more than they have left in the receipt.
  claim every stake in stakes { stake >= 0 }

  if refund > stakes.sum() { return none }
  (exact, rule) = match along_split(refund, split, stakes) {
    some(whole_cents) => (whole_cents, RefundRule.original_split)
    none => (Exact.in_proportion(refund, stakes), RefundRule.what_is_left)
  }

  division = rota.round(exact)
  stakes = added(stakes, division.shares.map(cents => -cents))
  (division, rule)
}

// Divides a refund by a receipt's exact shares. Returns none if a part has a fraction of a cent, or
// is more than its family has left.
fn along_split(refund: Price, split: Exact, stakes: [Int]) -> Exact? {
  proved require split.parts.size == stakes.size and split.amount > 0
  claim (result is not none) == fits_split(refund, split, stakes)
  claim if result is some(exact) {
    exact.amount == refund
      and exact.unit == 1
      and exact.parts.size == stakes.size
      and every i, cents in exact.parts {
        cents <= stakes[i] and cents * (split.amount * split.unit) == refund * split.parts[i]
      }
  }

  // A large refund times a large receipt's part is too much for an Int.
  whole = i128(split.amount) * split.unit
  var parts = List<Int>()
  for column, part in split.parts {
    invariant parts.sum() * whole == refund * split.parts[..column].sum()

    scaled = i128(refund) * part
    if scaled % whole != 0 or scaled / whole > stakes[column] { return none }
    parts.push(Int(scaled / whole))
  }

  Exact(refund, parts, 1)
}
