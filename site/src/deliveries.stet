// Divides a delivery charge. It has no cells of its own, and follows the purchases that it brought.
import ./lines { Entry, Line, Problem, charges_of }
import ./money { Price, added }
import ./promises/dividing { goods_of, is_exempt_from_all, is_spread }
import ./rounding { Exact }
import ./sheet { Family, Id, Spread }

part proofs/deliveries

// `earlier` is the entries above the delivery, which is where its goods are.
pub fn divide(
  charge: Price,
  brought: [Id],
  spread: Spread,
  earlier: [Entry],
  families: [Family],
) -> Exact fails Problem {
  proved require every entry in earlier { entry.charge.adds_up(families.size) }
  proved require every entry in earlier { spares_the_exempt(entry.charge, families) }

  spec goods = goods_of(brought, charges_of(earlier))
  claim fails == (goods.is_empty() or any item in goods { item.outcome is :left_out(_) })
  claim if fails problem {
    if goods.is_empty() { problem is :nothing_delivered } else { problem is :waiting }
  }

  claim if succeeds {
    result.amount == charge and is_spread(result, charge, spread, goods, families)
  }

  // A family that's exempt from all of the goods pays nothing, however the charge is split.
  claim if succeeds {
    every column, family in families {
      if is_exempt_from_all(family, goods) { result.parts[column] == 0 }
    }
  }

  // By goods, nor does any other family that has no share in them.
  claim if succeeds and spread is :by_goods {
    every column, part in result.parts {
      if every item in goods { item.share(column) == 0 } { part == 0 }
    }
  }

  weights = weigh(brought, spread, earlier, families)
  proof the_exempt_have_no_share(goods, families)
  proof if not goods.is_empty() { somebody_pays(goods[0], families) }
  if weights.sum() == 0 { fail Problem.nothing_delivered }
  Exact.in_proportion(charge, weights)
}

// By goods, a family weighs its share of them. Split equally, it weighs 1 unless it's exempt from
// them all.
fn weigh(brought: [Id], spread: Spread, earlier: [Entry], families: [Family]) -> List<Int>
    fails Problem {
  proved require every entry in earlier { entry.charge.adds_up(families.size) }

  spec goods = goods_of(brought, charges_of(earlier))
  claim fails == any item in goods { item.outcome is :left_out(_) }
  claim if fails problem { problem is :waiting }
  claim if succeeds { are_weights_for(result, spread, goods, families) }

  var weights = List.filled(families.size, 0)
  for at, entry in earlier {
    invariant are_weights_for(
      weights,
      spread,
      goods_of(brought, charges_of(earlier[..at])),
      families,
    )

    if not brought.has(entry.charge.id) { continue }
    :counted(_, division) = entry.charge.outcome else fail Problem.waiting
    match spread {
      :by_goods => weights = added(weights, division.shares)
      :equal => for column, family in families {
        if not entry.charge.exempts(family.id) { weights[column] = 1 }
      }
    }
  }

  weights
}
