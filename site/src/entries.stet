// Works down the sheet's receipts, and divides each one and its refunds among the families.
import ./cells
import ./lines { Line, Outcome, Problem, Source, has_amount_and_payer }
import ./promises/dividing { are_divided, divisions, is_divided, is_exempt_from_all, is_spread }
import ./refunds {
  follow_charge, are_refunds_for, are_within_shares, cancel_out_if_full, enter_refunds,
}
import ./rounding { Division, Exact, Rota, take_turns }
import ./sheet { Family, Id, Receipt, Split, column_of }
import ./spreading

// A receipt's own line, and those of its refunds.
pub data Entry { charge: Line, refunds: List<Line> }

pub spec fn Entry.adds_up(self, family_count: Int) -> Bool {
  @charge.adds_up(family_count) and every refund in @refunds { refund.adds_up(family_count) }
}

pub spec fn charges_of(entries: [Entry]) -> List<Line> { entries.map(entry => entry.charge) }

pub spec fn refunds_of(entries: [Entry]) -> List<Line> { entries.flat_map(entry => entry.refunds) }

pub spec fn is_charge_for(line: Line, receipt: Receipt, families: [Family]) -> Bool {
  line.id == receipt.id
    and line.name == receipt.name
    and is_source_for(line.source, receipt)
    and has_amount_and_payer(line, receipt.amount, receipt.paid_by, families)
    and if receipt.kind is :purchase(split) and line.outcome is :counted(_, division) {
      follows_cells(division.exact, split, families)
    }
}

pub spec fn is_source_for(source: Source, receipt: Receipt) -> Bool {
  match receipt.kind {
    :purchase(split) => identical(source, :purchase(split))
    :delivery(brought) => identical(source, :delivery(brought, receipt.spread))
  }
}

spec fn follows_cells(exact: Exact, split: Split, families: [Family]) -> Bool {
  exact.parts.size == families.size and every column, family in families {
    split.cell_for(family).allows(exact.amount, exact.parts[column], exact.unit)
  }
}

spec fn is_exempt(receipt: Receipt, family: Family) -> Bool {
  receipt.kind is :purchase(split) and split.cells.get(family.id) == some(:exempt)
}

// Whether this is a delivery that brought only things that the family is exempt from.
spec fn brought_nothing_for(receipt: Receipt, family: Family, receipts: [Receipt]) -> Bool {
  receipt.kind is :delivery(brought) and every other in receipts {
    if brought.has(other.id) { is_exempt(other, family) }
  }
}

pub fn enter_all(receipts: [Receipt], families: [Family]) -> List<Entry> {
  claim result.size == receipts.size
  claim every row, entry in result {
    is_charge_for(entry.charge, receipts[row], families)
      and are_refunds_for(entry.refunds, receipts[row], families)
  }

  claim every entry in result { entry.adds_up(families.size) }
  claim every entry in result {
    are_within_shares(entry.refunds, entry.charge, families.size)
      and cancel_out_if_full(entry.refunds, entry.charge, families.size)
  }

  // A line is left out only for the reason that it gives, and is otherwise divided as promised.
  claim are_divided(charges_of(result), families)
  claim every entry in result { follow_charge(entry.refunds, entry.charge, families) }

  claim take_turns(divisions(charges_of(result))) and take_turns(divisions(refunds_of(result)))

  // An exempt family pays nothing toward the item, or toward its delivery.
  claim every row, entry in result {
    every column, family in families {
      if is_exempt(receipts[row], family) or brought_nothing_for(receipts[row], family, receipts) {
        entry.charge.share(column) == 0
      }
    }
  }

  // A spare cent of a refund is a gain, so it mustn't use up a family's turn to pay one.
  var paying = Rota(families.size), refunding = Rota(families.size)
  var entries = List<Entry>()
  for at, receipt in receipts {
    invariant entries.size == at
    invariant paying.last_turns.size == families.size and refunding.last_turns.size == families.size
    invariant paying.rounded == divisions(charges_of(entries))
    invariant refunding.rounded == divisions(refunds_of(entries))

    prove every family in families {
      if brought_nothing_for(receipt, family, receipts) and receipt.kind is :delivery(brought) {
        has_only_exemptions(family, brought, entries)
      }
    }

    charge = enter_charge(receipt, families, entries, edit paying)
    returned = enter_refunds(receipt, charge, families, edit refunding)
    entries.push(Entry { charge, refunds: returned })
  }

  entries
}

fn enter_charge(receipt: Receipt, families: [Family], earlier: [Entry], edit rota: Rota) -> Line {
  proved require rota.last_turns.size == families.size
  proved require every entry in earlier { entry.charge.adds_up(families.size) }
  proved require every entry in earlier { spares_the_exempt(entry.charge, families) }
  claim rota.last_turns.size == families.size
  claim is_charge_for(result, receipt, families) and result.adds_up(families.size)
  claim is_divided(result, charges_of(earlier), families)
  claim rota.rounded == (old rota).rounded + divisions([result])
  claim every column, family in families {
    if is_exempt(receipt, family) { result.share(column) == 0 }
  }

  claim if receipt.kind is :delivery(brought) {
    every column, family in families {
      if has_only_exemptions(family, brought, earlier) { result.share(column) == 0 }
    }
  }

  outcome = divide_charge(receipt, families, earlier, edit rota) catch problem {
    Outcome.left_out(problem)
  }

  Line {
    id: receipt.id,
    name: receipt.name,
    amount: receipt.amount,
    payer_id: receipt.paid_by,
    source: match receipt.kind {
      :purchase(split) => :purchase(split)
      :delivery(brought) => :delivery(brought, receipt.spread)
    },
    outcome,
  }
}

spec fn spares_the_exempt(line: Line, families: [Family]) -> Bool {
  every column, family in families {
    if line.exempts(family.id) { line.share(column) == 0 }
  }
}

spec fn has_only_exemptions(family: Family, brought: [Id], earlier: [Entry]) -> Bool {
  every entry in earlier {
    if brought.has(entry.charge.id) { entry.charge.exempts(family.id) }
  }
}

spec fn has_no_share(column: Int, brought: [Id], earlier: [Entry]) -> Bool {
  every entry in earlier {
    if brought.has(entry.charge.id) { entry.charge.share(column) == 0 }
  }
}

fn divide_charge(receipt: Receipt, families: [Family], earlier: [Entry], edit rota: Rota) -> Outcome
    fails Problem {
  proved require rota.last_turns.size == families.size
  proved require every entry in earlier { entry.charge.adds_up(families.size) }
  proved require every entry in earlier { spares_the_exempt(entry.charge, families) }

  payer = column_of(families, receipt.paid_by) else fail Problem.no_payer
  exact = match receipt.kind {
    :purchase(split) => {
      row = families.map(family => split.cell_for(family))
      cells.resolve(receipt.amount, row) catch mismatch { fail Problem.mismatch(mismatch) }
    }
    :delivery(brought) => divide_delivery(receipt, brought, families, earlier)
  }

  :counted(payer, rota.round(exact))
}

fn divide_delivery(receipt: Receipt, brought: [Id], families: [Family], earlier: [Entry]) -> Exact
    fails Problem {
  proved require every entry in earlier { entry.charge.adds_up(families.size) }
  proved require every entry in earlier { spares_the_exempt(entry.charge, families) }

  spec listed = charges_of(earlier).filter(item => brought.has(item.id))
  claim fails == (listed.is_empty() or any item in listed { item.outcome is :left_out(_) })
  claim if fails problem {
    if listed.is_empty() { problem is :nothing_delivered } else { problem is :waiting }
  }

  claim if succeeds {
    result.amount == receipt.amount
      and is_spread(result, receipt.amount, receipt.spread, listed, families)
  }

  claim if succeeds {
    result.parts.size == families.size and every column, family in families {
      if has_only_exemptions(family, brought, earlier) { result.parts[column] == 0 }
    }
  }

  items = goods(brought, earlier, families.size)
  prove every column, family in families {
    if has_only_exemptions(family, brought, earlier) {
      has_no_share(column, brought, earlier) and is_exempt_from_all(family, listed)
    }
  }

  exact = match receipt.spread {
    :by_goods => spreading.spread_delivery(receipt.amount, items, families.size)
    :equal => spreading.spread_equally(receipt.amount, exempt_from_all(brought, earlier, families))
  }

  proof if not listed.is_empty() { somebody_pays(listed[0], families) }
  prove items.is_empty() or items[0].exact.amount > 0
  exact else fail Problem.nothing_delivered
}

// Not every family can be exempt from a line that's counted.
proof fn somebody_pays(line: Line, families: [Family]) {
  require line.adds_up(families.size) and spares_the_exempt(line, families)
  require line.outcome is :counted(_, _)
  claim any family in families { not line.exempts(family.id) }
}

// For each family, whether it's exempt from everything in a delivery, as all are from an empty one.
fn exempt_from_all(brought: [Id], earlier: [Entry], families: [Family]) -> List<Bool> {
  spec listed = charges_of(earlier).filter(item => brought.has(item.id))
  claim result == families.map(family => is_exempt_from_all(family, listed))

  var are_exempt = List.filled(families.size, true)
  for entry in earlier {
    if not brought.has(entry.charge.id) { continue }
    for column, family in families {
      if not entry.charge.exempts(family.id) { are_exempt[column] = false }
    }
  }

  are_exempt
}

// How each of the purchases in a delivery was divided.
fn goods(brought: [Id], earlier: [Entry], family_count: Size) -> List<Division> fails Problem {
  proved require every entry in earlier { entry.charge.adds_up(family_count) }
  claim if succeeds {
    every item in result { item.shares.size == family_count }
  }

  claim if succeeds {
    every column in 0..family_count {
      if has_no_share(column, brought, earlier) {
        every item in result { item.shares[column] == 0 }
      }
    }
  }

  spec listed = charges_of(earlier).filter(item => brought.has(item.id))
  claim if fails problem { problem is :waiting }
  claim fails == any item in listed { item.outcome is :left_out(_) }
  claim if succeeds { are_divisions_of(result, listed, family_count) }

  var found = List<Division>()
  for at, entry in earlier {
    invariant are_divisions_of(
      found,
      charges_of(earlier[..at]).filter(item => brought.has(item.id)),
      family_count,
    )

    if not brought.has(entry.charge.id) { continue }
    :counted(_, division) = entry.charge.outcome else fail Problem.waiting
    found.push(division)
  }

  found
}

spec fn are_divisions_of(found: [Division], items: [Line], family_count: Int) -> Bool {
  found.size == items.size
    and found.sum(item => item.exact.amount) == items.sum(item => item.amount)
    and every column in 0..family_count {
      found.sum(item => item.shares[column]) == items.sum(item => item.share(column))
    }
}
