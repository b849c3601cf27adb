// What the page promises of every line: when it's counted, and how it's then divided. None of this
// runs. It's written apart from the code that divides the lines, so that one slip can't alter both.
import ../cells { Cell, is_mismatch, is_resolved }
import ../lines { Line }
import ../rounding { Division, Exact, take_turns }
import ../sheet { Family, Id, Receipt, Spread, is_family }

// The lines of the purchases and deliveries.
pub spec fn charges(lines: [Line]) -> List<Line> { lines.filter(line => not line.is_refund()) }

pub spec fn refunds_among(lines: [Line]) -> List<Line> { lines.filter(line => line.is_refund()) }

// How each line that's counted was divided.
pub spec fn divisions(lines: [Line]) -> List<Division> {
  lines.flat_map(line => if line.outcome is :counted(_, division) { [division] } else { [] })
}

// One rota runs down all of the purchases and deliveries, and another down all of the refunds.
pub spec fn spare_cents_rotate(lines: [Line]) -> Bool {
  take_turns(divisions(charges(lines))) and take_turns(divisions(refunds_among(lines)))
}

pub spec fn are_divided(charged: [Line], families: [Family]) -> Bool {
  every row, line in charged { is_divided(line, charged[..row], families) }
}

pub spec fn is_divided(line: Line, above: [Line], families: [Family]) -> Bool {
  if not is_family(line.payer_id, families) {
    return not line.is_refund() and line.outcome is :left_out(:no_payer)
  }

  match line.source {
    :purchase(split) => follows_row(line, families.map(family => split.cell_for(family)))
    :delivery(brought, spread) => follows_goods(line, spread, goods_of(brought, above), families)
    :refund(_, _) => false
  }
}

// A purchase is counted unless its cells promise too much, or leave some to nobody.
pub spec fn follows_row(line: Line, row: [Cell]) -> Bool {
  match line.outcome {
    :counted(_, division) => is_resolved(division.exact, line.amount, row)
    :left_out(:mismatch(mismatch)) => is_mismatch(mismatch, line.amount, row)
    else => false
  }
}

// The lines that a delivery brought, of those above it.
pub spec fn goods_of(brought: [Id], above: [Line]) -> List<Line> {
  above.filter(item => brought.has(item.id))
}

// A delivery is counted once all of its goods are.
pub spec fn follows_goods(line: Line, spread: Spread, goods: [Line], families: [Family]) -> Bool {
  if goods.is_empty() { return line.outcome is :left_out(:nothing_delivered) }
  if any item in goods { item.outcome is :left_out(_) } {
    return line.outcome is :left_out(:waiting)
  }

  :counted(_, division) = line.outcome else return false
  is_spread(division.exact, line.amount, spread, goods, families)
}

// By goods, a charge is in proportion to each family's share of them. Split equally, each family
// has one share of it, unless it's exempt from all of the goods.
pub spec fn is_spread(
  exact: Exact,
  charge: Int,
  spread: Spread,
  goods: [Line],
  families: [Family],
) -> Bool {
  exact.parts.size == families.size and match spread {
    :by_goods => exact.unit == goods.sum(item => item.amount)
      and every column, part in exact.parts {
        part == charge * goods.sum(item => item.share(column))
      }
    :equal => exact.unit == families.count(family => not is_exempt_from_all(family, goods))
      and every column, part in exact.parts {
        part == if is_exempt_from_all(families[column], goods) { 0 } else { charge }
      }
  }
}

// It takes an `x` on each of them. A share of nothing, as from `$0`, isn't an exemption.
pub spec fn is_exempt_from_all(family: Family, goods: [Line]) -> Bool {
  every item in goods {
    item.source is :purchase(split) and split.cell_for(family) == :exempt
  }
}

// What an exemption promises, in terms of what was typed: the family pays nothing toward that
// purchase, or toward a delivery that brought only such purchases.
pub spec fn must_pay_nothing(family: Family, receipt: Receipt, receipts: [Receipt]) -> Bool {
  match receipt.kind {
    :purchase(_) => has_an_x(family, receipt)
    :delivery(brought) => every other in receipts {
      if brought.has(other.id) { has_an_x(family, other) }
    }
  }
}

pub spec fn has_an_x(family: Family, receipt: Receipt) -> Bool {
  receipt.kind is :purchase(split) and split.cells.get(family.id) == some(:exempt)
}

// Whether the goods that are above a delivery are just the purchases that it lists.
pub spec fn find_all_goods(charged: [Line]) -> Bool {
  every row, line in charged {
    if line.source is :delivery(brought, _) {
      (every id in brought {
        any item in charged[..row] { item.id == id }
      })
        and every at, item in charged {
          if brought.has(item.id) { at < row and item.source is :purchase(_) }
        }
    }
  }
}

// Each refund follows the nearest receipt above it, and the refunds between the two.
pub spec fn are_sent_back(lines: [Line], families: [Family]) -> Bool {
  every row, line in lines {
    if line.is_refund() {
      row > 0 and every top in 0..row {
        if not lines[top].is_refund()
            and every between in top + 1..row { lines[between].is_refund() } {
          is_sent_back(line, lines[top], lines[top + 1..row], families)
        }
      }
    }
  }
}

// A refund is counted if its receipt is and has that much left. It goes back along the receipt's
// exact shares if it fits them, and otherwise in proportion to what each family has left.
pub spec fn is_sent_back(line: Line, charge: Line, earlier: [Line], families: [Family]) -> Bool {
  :refund(of, rule) = line.source else return false
  if of != charge.id { return false }
  :counted(_, charged) = charge.outcome else return line.outcome is :left_out(:waiting)
  if not is_family(line.payer_id, families) { return line.outcome is :left_out(:no_payer) }
  left = charge.amount + earlier.sum(refund => refund.cost())
  if line.amount > left {
    return line.outcome is :left_out(:refund_too_large(most)) and most == left
  }

  :counted(_, division) = line.outcome else return false
  stakes = range_list(0, families.size)
    .map(column => charge.share(column) - earlier.sum(refund => refund.share(column)))
  if fits_split(line.amount, charged.exact, stakes) {
    return rule == some(:original_split) and follows_split(division, line.amount, charged.exact)
  }

  rule == some(:what_is_left)
    and division.exact.unit == left
    and division.exact.parts.size == families.size
    and every column, part in division.exact.parts { part == line.amount * stakes[column] }
}

// Whether each family's part of a refund, by a receipt's exact shares, is a whole number of cents
// and no more than it has left in the receipt.
pub spec fn fits_split(refund: Int, split: Exact, stakes: [Int]) -> Bool {
  whole = split.amount * split.unit
  whole > 0 and stakes.size == split.parts.size and every column, part in split.parts {
    refund * part % whole == 0 and refund * part / whole <= stakes[column]
  }
}

// Whether each family gets just that part. None has a spare cent, so nobody's turn is used.
pub spec fn follows_split(division: Division, refund: Int, split: Exact) -> Bool {
  division.shares.size == split.parts.size and every column, cents in division.shares {
    cents * (split.amount * split.unit) == refund * split.parts[column]
      and not division.was_rounded_up(column)
  }
}
