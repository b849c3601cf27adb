// Delivery charges have no cells of their own. They follow other receipts' shares.
import ./money { Price, added }
import ./rounding { Division, Exact, Rota }

// Spreads a delivery charge in proportion to each family's share of the goods that came with it.
// Returns none if those cost nothing, as when there are none.
pub fn spread_delivery(charge: Price, goods: [Division], family_count: Size) -> Exact? {
  proved require every item in goods { item.shares.size == family_count }
  claim (result is none) == every item in goods { item.exact.amount == 0 }
  claim if result is some(exact) {
    exact.amount == charge
      and exact.parts.size == family_count
      and exact.unit == goods.sum(item => item.exact.amount)
      and every i, part in exact.parts { part == charge * goods.sum(item => item.shares[i]) }
  }

  // A family with no share in any of the goods pays nothing for their delivery.
  claim if result is some(exact) {
    every i, part in exact.parts {
      if every item in goods { item.shares[i] == 0 } { part == 0 }
    }
  }

  var weights = List.filled(family_count, 0)
  for item in goods { weights = added(weights, item.shares) }

  if weights.sum() == 0 { return none }
  Exact.in_proportion(charge, weights)
}

// Spreads a delivery charge in equal parts, over the families that aren't exempt from it. Returns
// none if they all are.
pub fn spread_equally(charge: Price, are_exempt: [Bool]) -> Exact? {
  claim (result is none) == every is_exempt in are_exempt { is_exempt }
  claim if result is some(exact) {
    exact.amount == charge
      and exact.parts.size == are_exempt.size
      and exact.unit == are_exempt.count(is_exempt => not is_exempt)
      and every i, part in exact.parts {
        part == if are_exempt[i] { 0 } else { charge }
      }
  }

  weights = are_exempt.map(is_exempt => Int(not is_exempt))
  if weights.sum() == 0 { return none }
  Exact.in_proportion(charge, weights)
}
