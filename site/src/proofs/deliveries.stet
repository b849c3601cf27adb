// Why a delivery is divided as `promises/dividing` says. These are only steps of that proof.
part of deliveries

// What's known of each line above a delivery.
pub spec fn spares_the_exempt(line: Line, families: [Family]) -> Bool {
  every column, family in families {
    if line.exempts(family.id) { line.share(column) == 0 }
  }
}

spec fn are_weights_for(weights: [Int], spread: Spread, goods: [Line], families: [Family]) -> Bool {
  weights.size == families.size and (every weight in weights { weight >= 0 }) and match spread {
    :by_goods => weights.sum() == goods.sum(item => item.amount)
      and every column, weight in weights { weight == goods.sum(item => item.share(column)) }
    :equal => every column, weight in weights {
      weight == if is_exempt_from_all(families[column], goods) { 0 } else { 1 }
    }
  }
}

proof fn the_exempt_have_no_share(goods: [Line], families: [Family]) {
  require every item in goods { spares_the_exempt(item, families) }
  claim every column, family in families {
    if is_exempt_from_all(family, goods) { goods.sum(item => item.share(column)) == 0 }
  }
}

// Not every family can be exempt from a line that's counted.
proof fn somebody_pays(line: Line, families: [Family]) {
  require line.adds_up(families.size) and spares_the_exempt(line, families)
  require line.outcome is :counted(_, _)
  claim any family in families { not line.exempts(family.id) }
}
