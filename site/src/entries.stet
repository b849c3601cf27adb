// Works down the sheet's receipts, and divides each one and its refunds among the families.
import ./cells
import ./deliveries { spares_the_exempt }
import ./lines {
  Entry, Line, Outcome, Problem, Source, charges_of, has_amount_and_payer, refunds_of,
}
import ./promises/dividing {
  are_divided, divisions, goods_of, has_an_x, is_divided, is_exempt_from_all, must_pay_nothing,
}
import ./refunds {
  follow_charge, are_refunds_for, are_within_shares, cancel_out_if_full, enter_refunds,
}
import ./rounding { Exact, Rota, take_turns }
import ./sheet { Family, Receipt, Split, column_of }

pub spec fn is_charge_for(line: Line, receipt: Receipt, families: [Family]) -> Bool {
  line.id == receipt.id
    and line.name == receipt.name
    and is_source_for(line.source, receipt)
    and has_amount_and_payer(line, receipt.amount, receipt.paid_by, families)
    and if receipt.kind is :purchase(split) and line.outcome is :counted(_, division) {
      follows_cells(division.exact, split, families)
    }
}

pub spec fn is_source_for(source: Source, receipt: Receipt) -> Bool {
  match receipt.kind {
    :purchase(split) => identical(source, :purchase(split))
    :delivery(brought) => identical(source, :delivery(brought, receipt.spread))
  }
}

spec fn follows_cells(exact: Exact, split: Split, families: [Family]) -> Bool {
  exact.parts.size == families.size and every column, family in families {
    split.cell_for(family).allows(exact.amount, exact.parts[column], exact.unit)
  }
}

pub fn enter_all(receipts: [Receipt], families: [Family]) -> List<Entry> {
  claim result.size == receipts.size
  claim every row, entry in result {
    is_charge_for(entry.charge, receipts[row], families)
      and are_refunds_for(entry.refunds, receipts[row], families)
  }

  claim every entry in result { entry.adds_up(families.size) }
  claim every entry in result {
    are_within_shares(entry.refunds, entry.charge, families.size)
      and cancel_out_if_full(entry.refunds, entry.charge, families.size)
  }

  // A line is left out only for the reason that it gives, and is otherwise divided as promised.
  claim are_divided(charges_of(result), families)
  claim every entry in result { follow_charge(entry.refunds, entry.charge, families) }

  claim take_turns(divisions(charges_of(result))) and take_turns(divisions(refunds_of(result)))

  // An exempt family pays nothing toward the item, or toward its delivery.
  claim every row, entry in result {
    every column, family in families {
      if must_pay_nothing(family, receipts[row], receipts) { entry.charge.share(column) == 0 }
    }
  }

  // A spare cent of a refund is a gain, so it mustn't use up a family's turn to pay one.
  var paying = Rota(families.size), refunding = Rota(families.size)
  var entries = List<Entry>()
  for at, receipt in receipts {
    invariant entries.size == at
    invariant paying.last_turns.size == families.size and refunding.last_turns.size == families.size
    invariant paying.rounded == divisions(charges_of(entries))
    invariant refunding.rounded == divisions(refunds_of(entries))

    prove every family in families {
      if must_pay_nothing(family, receipt, receipts) and receipt.kind is :delivery(brought) {
        is_exempt_from_all(family, goods_of(brought, charges_of(entries)))
      }
    }

    charge = enter_charge(receipt, families, entries, edit paying)
    returned = enter_refunds(receipt, charge, families, edit refunding)
    entries.push(Entry { charge, refunds: returned })
  }

  entries
}

fn enter_charge(receipt: Receipt, families: [Family], earlier: [Entry], edit rota: Rota) -> Line {
  proved require rota.last_turns.size == families.size
  proved require every entry in earlier { entry.charge.adds_up(families.size) }
  proved require every entry in earlier { spares_the_exempt(entry.charge, families) }
  claim rota.last_turns.size == families.size
  claim is_charge_for(result, receipt, families) and result.adds_up(families.size)
  claim is_divided(result, charges_of(earlier), families)
  claim rota.rounded == (old rota).rounded + divisions([result])
  claim every column, family in families {
    if has_an_x(family, receipt) { result.share(column) == 0 }
  }

  claim if receipt.kind is :delivery(brought) {
    every column, family in families {
      if is_exempt_from_all(family, goods_of(brought, charges_of(earlier))) {
        result.share(column) == 0
      }
    }
  }

  outcome = divide_charge(receipt, families, earlier, edit rota) catch problem {
    Outcome.left_out(problem)
  }

  Line {
    id: receipt.id,
    name: receipt.name,
    amount: receipt.amount,
    payer_id: receipt.paid_by,
    source: match receipt.kind {
      :purchase(split) => :purchase(split)
      :delivery(brought) => :delivery(brought, receipt.spread)
    },
    outcome,
  }
}

fn divide_charge(receipt: Receipt, families: [Family], earlier: [Entry], edit rota: Rota) -> Outcome
    fails Problem {
  proved require rota.last_turns.size == families.size
  proved require every entry in earlier { entry.charge.adds_up(families.size) }
  proved require every entry in earlier { spares_the_exempt(entry.charge, families) }

  payer = column_of(families, receipt.paid_by) else fail Problem.no_payer
  exact = match receipt.kind {
    :purchase(split) => {
      row = families.map(family => split.cell_for(family))
      cells.resolve(receipt.amount, row) catch mismatch { fail Problem.mismatch(mismatch) }
    }
    :delivery(brought) =>
      deliveries.divide(receipt.amount, brought, receipt.spread, earlier, families)
  }

  :counted(payer, rota.round(exact))
}
