// Turns exact shares, which may hold fractions of a cent, into whole cents that add up.

// The exact shares of an amount, one for each family. Family i owes `parts[i] / unit` cents.
pub type Exact { pub readonly amount: Int, pub readonly parts: List<Int>, pub readonly unit: Int }
  claim @unit > 0 and @parts.sum() == @amount * @unit
  claim every part in @parts { part >= 0 }

pub fn Exact.new(amount: Int, take parts: List<Int>, unit: Int) -> Exact {
  proved require unit > 0 and parts.sum() == amount * unit
  proved require every part in parts { part >= 0 }

  Exact { amount, parts, unit }
}

pub fn Exact.in_proportion(amount: Int, weights: [Int]) -> Exact {
  proved require amount >= 0 and weights.sum() > 0
  proved require every weight in weights { weight >= 0 }
  claim result.amount == amount and result.unit == weights.sum()
  claim result.parts == weights.map(weight => amount * weight)

  Exact(amount, weights.map(weight => amount * weight), weights.sum())
}

// An amount in whole cents for each family, and the exact shares that it was rounded from.
pub type Division { pub readonly exact: Exact, pub readonly shares: List<Int> }
  claim @shares.size == @exact.parts.size and @shares.sum() == @exact.amount
  // Every share is less than a cent from the exact one, so a whole one is left as it is.
  claim every i, cents in @shares {
    -@exact.unit < @exact.parts[i] - cents * @exact.unit < @exact.unit
  }
  claim every cents in @shares { cents >= 0 }

pub fn Division.has_spare_cent(self, family: Int) -> Bool {
  claim result == @was_rounded_up(family)

  @shares[family] * @exact.unit > @exact.parts[family]
}

pub spec fn Division.was_rounded_up(self, family: Int) -> Bool {
  0 <= family < @shares.size and @shares[family] * @exact.unit > @exact.parts[family]
}

pub spec fn Division.was_passed_over(self, family: Int) -> Bool {
  0 <= family < @shares.size and @shares[family] * @exact.unit < @exact.parts[family]
}

// The last of these in which a family had a spare cent, counting from 1, or 0 if it has had none.
spec fn last_spare_cent(divisions: [Division], family: Int) -> Int {
  claim 0 <= result <= divisions.size
  claim result == 0 or divisions[result - 1].was_rounded_up(family)
  claim every later in result..divisions.size { not divisions[later].was_rounded_up(family) }

  last = divisions.last() else return 0
  if last.was_rounded_up(family) { return divisions.size }
  last_spare_cent(divisions[..divisions.size - 1], family)
}

// Whether every spare cent went to a family that had gone at least as long without one as any that
// was passed over.
pub spec fn take_turns(divisions: [Division]) -> Bool {
  every row, division in divisions {
    every taker in 0..division.shares.size {
      every other in 0..division.shares.size {
        if division.was_rounded_up(taker) and division.was_passed_over(other) {
          last_spare_cent(divisions[..row], taker) <= last_spare_cent(divisions[..row], other)
        }
      }
    }
  }
}

// What taking turns rules out: that a family gets a second spare cent, while one that's passed over
// for it has had none since the first.
pub proof fn nobody_is_picked_on(
  divisions: [Division],
  first: Int,
  second: Int,
  taker: Int,
  other: Int,
) {
  require take_turns(divisions) and 0 <= first < second < divisions.size
  require divisions[first].was_rounded_up(taker) and divisions[second].was_rounded_up(taker)
  require divisions[second].was_passed_over(other)
  claim any row in first..second { divisions[row].was_rounded_up(other) }
}

// Remembers when each family last had a spare cent. Those who've never had one have turn 0.
// `rounded` is all that it has divided, which only proofs keep.
pub type Rota {
  pub readonly last_turns: List<Int>,
  turn: Int,
  pub readonly rounded: ProofOnly<List<Division>>,
}
  claim every last in @last_turns { last <= @turn }
  claim take_turns(@rounded) and remembers(@last_turns, @rounded)

spec fn remembers(last_turns: [Int], rounded: [Division]) -> Bool {
  every one, turn in last_turns {
    every other, other_turn in last_turns {
      if last_spare_cent(rounded, one) < last_spare_cent(rounded, other) { turn < other_turn }
    }
  }
}

pub fn Rota.new(family_count: Size) -> Rota {
  claim result.last_turns.size == family_count and result.rounded.is_empty()

  Rota { last_turns: List.filled(family_count, 0), turn: 0, rounded: proof_only([]) }
}

// Rounds each share down, and gives the spare cents to the families that have waited longest.
pub fn Rota.round(edit self, exact: Exact) -> Division {
  proved require exact.parts.size == @last_turns.size
  claim result.exact == exact and @last_turns.size == exact.parts.size
  claim @rounded == old @rounded + [result]

  // Whoever gets a spare cent had waited at least as long as any family that's passed over.
  claim every i, taker in old @last_turns {
    every j, other in old @last_turns {
      if result.was_rounded_up(i) and result.was_passed_over(j) { taker <= other }
    }
  }

  // They then go behind everyone who got none, and the others keep their places.
  claim every i, last in @last_turns {
    if result.was_rounded_up(i) {
      every earlier in old @last_turns { earlier < last }
    } else {
      last == (old @last_turns)[i]
    }
  }

  var shares = exact.parts.map(part => part / exact.unit)
  var unpaid = exact.parts.map(part => part % exact.unit)
  var spare = exact.amount - shares.sum()
  proof fractions_add_up(exact.parts, exact.unit)
  while spare > 0 {
    invariant shares.sum() + spare == exact.amount and unpaid.sum() == spare * exact.unit
    invariant every i, fraction in unpaid {
      fraction == exact.parts[i] - shares[i] * exact.unit
        and -exact.unit < fraction < exact.unit
        and shares[i] >= 0
    }

    // A family that has had its spare cent has paid too much, so its fraction is negative.
    invariant every i, last in @last_turns {
      if unpaid[i] < 0 { last > old @turn } else { last == (old @last_turns)[i] }
    }

    // Those who've had one had waited at least as long as those who still might.
    invariant every i, taker in old @last_turns {
      every j, other in old @last_turns {
        if unpaid[i] < 0 and unpaid[j] > 0 { taker <= other }
      }
    }

    family = longest_waiting(@last_turns, unpaid)
    shares[family] += 1
    unpaid[family] -= exact.unit
    spare -= 1
    @turn += 1
    @last_turns[family] = @turn
  }

  division = Division { exact, shares }
  @rounded = proof_only(@rounded + [division])
  division
}

// Of the families with a fraction of a cent unpaid, finds the one whose last turn was earliest.
fn longest_waiting(last_turns: [Int], unpaid: [Int]) -> Size {
  proved require last_turns.size == unpaid.size and unpaid.sum() > 0
  claim result < unpaid.size and unpaid[result] > 0
  claim every i, fraction in unpaid {
    if fraction > 0 { last_turns[result] <= last_turns[i] }
  }

  var found: Size? = none
  for family, fraction in unpaid {
    invariant every i in 0..family {
      if unpaid[i] > 0 { found is some(best) and last_turns[best] <= last_turns[i] }
    }

    if fraction <= 0 { continue }
    if found is some(best) and last_turns[best] <= last_turns[family] { continue }
    found = family
  }

  found else panic("a positive sum has a positive term")
}

proof fn fractions_add_up(parts: [Int], unit: Int) {
  require unit > 0
  claim parts.sum(part => part / unit) * unit + parts.sum(part => part % unit) == parts.sum()

  if parts.size > 0 { fractions_add_up(parts[..parts.size - 1], unit) }
}
