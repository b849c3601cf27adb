// Turns a receipt's refunds into lines, each of which goes back along the receipt's own split.
import ./lines { Line, Outcome, RefundRule, has_amount_and_payer }
import ./promises { divisions, is_sent_back }
import ./rounding { Exact, Rota }
import ./sheet { Family, Id, Receipt, Refund, column_of }
import ./spreading

pub spec fn are_refunds_for(refunds: [Line], receipt: Receipt, families: [Family]) -> Bool {
  refunds.size == receipt.refunds.size and every i, refund in receipt.refunds {
    refunds[i].id == refund.id
      and refunds[i].name == refund.name
      and refunds[i].source is :refund(of, _)
      and of == receipt.id
      and has_amount_and_payer(refunds[i], refund.amount, refund.received_by, families)
  }
}

// Whether no family's refunds come to more than its share of the receipt.
pub spec fn are_within_shares(refunds: [Line], charge: Line, family_count: Int) -> Bool {
  every column in 0..family_count {
    refunds.sum(refund => refund.share(column)) <= charge.share(column)
  }
}

// Whether the receipt costs every family nothing, if the refunds come to all of it.
pub spec fn cancel_out_if_full(refunds: [Line], charge: Line, family_count: Int) -> Bool {
  if charge.cost() + refunds.sum(refund => refund.cost()) == 0 {
    every column in 0..family_count {
      refunds.sum(refund => refund.share(column)) == charge.share(column)
    }
  }
}

pub spec fn follow_charge(refunds: [Line], charge: Line, families: [Family]) -> Bool {
  every i, refund in refunds { is_sent_back(refund, charge, refunds[..i], families) }
}

pub fn enter_refunds(
  receipt: Receipt,
  charge: Line,
  families: [Family],
  edit rota: Rota,
) -> List<Line> {
  proved require rota.last_turns.size == families.size and charge.adds_up(families.size)
  proved require charge.id == receipt.id
  claim rota.last_turns.size == families.size and are_refunds_for(result, receipt, families)
  claim every refund in result { refund.adds_up(families.size) }
  claim are_within_shares(result, charge, families.size)
  claim cancel_out_if_full(result, charge, families.size)
  claim follow_charge(result, charge, families)
  claim rota.rounded == (old rota).rounded + divisions(result)

  :counted(_, division) = charge.outcome
    else return receipt.refunds.map(refund => refund_line(refund, receipt.id, :left_out(:waiting)))

  var stakes = copy division.shares, refunds = List<Line>()
  for refund in receipt.refunds {
    invariant every column, stake in stakes {
      stake >= 0 and stake + refunds.sum(line => line.share(column)) == charge.share(column)
    }

    invariant stakes.sum() == charge.amount + refunds.sum(line => line.cost())
    invariant follow_charge(refunds, charge, families)
    invariant rota.rounded == (old rota).rounded + divisions(refunds)

    (outcome, rule) = divide_refund(refund, families, division.exact, edit stakes, edit rota)
    entered = refund_line(refund, receipt.id, outcome, rule: rule)
    prove is_sent_back(entered, charge, refunds, families)
    refunds.push(entered)
  }

  refunds
}

fn divide_refund(
  refund: Refund,
  families: [Family],
  split: Exact,
  edit stakes: List<Int>,
  edit rota: Rota,
) -> (Outcome, RefundRule?) {
  proved require stakes.size == rota.last_turns.size and every stake in stakes { stake >= 0 }
  proved require split.parts.size == stakes.size and split.amount > 0

  receiver = column_of(families, refund.received_by) else return (:left_out(:no_payer), none)
  (division, rule) = spreading.send_back(refund.amount, split, edit stakes, edit rota)
    else return (:left_out(:refund_too_large(stakes.sum())), none)
  (:counted(receiver, division), rule)
}

fn refund_line(refund: Refund, of: Id, take outcome: Outcome, rule: RefundRule? = none) -> Line {
  Line {
    id: refund.id,
    name: refund.name,
    amount: refund.amount,
    payer_id: refund.received_by,
    source: :refund(of, rule),
    outcome,
  }
}
