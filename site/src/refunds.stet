// Turns a receipt's refunds into lines, each of which goes back along the receipt's own split.
import ./lines { Line, Outcome, RefundRule, has_amount_and_payer }
import ./money { Price, added }
import ./promises/dividing { divisions, fits_split, follows_split, is_sent_back }
import ./rounding { Division, Exact, Rota }
import ./sheet { Family, Id, Receipt, Refund, column_of }

pub spec fn are_refunds_for(refunds: [Line], receipt: Receipt, families: [Family]) -> Bool {
  refunds.size == receipt.refunds.size and every i, refund in receipt.refunds {
    refunds[i].id == refund.id
      and refunds[i].name == refund.name
      and refunds[i].source is :refund(of, _)
      and of == receipt.id
      and has_amount_and_payer(refunds[i], refund.amount, refund.received_by, families)
  }
}

// Whether no family's refunds come to more than its share of the receipt.
pub spec fn are_within_shares(refunds: [Line], charge: Line, family_count: Int) -> Bool {
  every column in 0..family_count {
    refunds.sum(refund => refund.share(column)) <= charge.share(column)
  }
}

// Whether the receipt costs every family nothing, if the refunds come to all of it.
pub spec fn cancel_out_if_full(refunds: [Line], charge: Line, family_count: Int) -> Bool {
  if charge.cost() + refunds.sum(refund => refund.cost()) == 0 {
    every column in 0..family_count {
      refunds.sum(refund => refund.share(column)) == charge.share(column)
    }
  }
}

pub spec fn follow_charge(refunds: [Line], charge: Line, families: [Family]) -> Bool {
  every i, refund in refunds { is_sent_back(refund, charge, refunds[..i], families) }
}

pub fn enter_refunds(
  receipt: Receipt,
  charge: Line,
  families: [Family],
  edit rota: Rota,
) -> List<Line> {
  proved require rota.last_turns.size == families.size and charge.adds_up(families.size)
  proved require charge.id == receipt.id
  claim rota.last_turns.size == families.size and are_refunds_for(result, receipt, families)
  claim every refund in result { refund.adds_up(families.size) }
  claim are_within_shares(result, charge, families.size)
  claim cancel_out_if_full(result, charge, families.size)
  claim follow_charge(result, charge, families)
  claim rota.rounded == (old rota).rounded + divisions(result)

  :counted(_, division) = charge.outcome
    else return receipt.refunds.map(refund => refund_line(refund, receipt.id, :left_out(:waiting)))

  var stakes = copy division.shares, refunds = List<Line>()
  for refund in receipt.refunds {
    invariant every column, stake in stakes {
      stake >= 0 and stake + refunds.sum(line => line.share(column)) == charge.share(column)
    }

    invariant stakes.sum() == charge.amount + refunds.sum(line => line.cost())

    // Each refund so far has gone back as promised.
    invariant follow_charge(refunds, charge, families)
    invariant rota.rounded == (old rota).rounded + divisions(refunds)

    (outcome, rule) = divide_refund(refund, families, division.exact, edit stakes, edit rota)
    entered = refund_line(refund, receipt.id, outcome, rule: rule)
    prove is_sent_back(entered, charge, refunds, families)
    refunds.push(entered)
  }

  refunds
}

fn divide_refund(
  refund: Refund,
  families: [Family],
  split: Exact,
  edit stakes: List<Int>,
  edit rota: Rota,
) -> (Outcome, RefundRule?) {
  proved require stakes.size == rota.last_turns.size and every stake in stakes { stake >= 0 }
  proved require split.parts.size == stakes.size and split.amount > 0

  receiver = column_of(families, refund.received_by) else return (:left_out(:no_payer), none)
  (division, rule) = send_back(refund.amount, split, edit stakes, edit rota)
    else return (:left_out(:refund_too_large(stakes.sum())), none)
  (:counted(receiver, division), rule)
}

fn refund_line(refund: Refund, of: Id, take outcome: Outcome, rule: RefundRule? = none) -> Line {
  Line {
    id: refund.id,
    name: refund.name,
    amount: refund.amount,
    payer_id: refund.received_by,
    source: :refund(of, rule),
    outcome,
  }
}

// Sends a refund back, and takes it off `stakes`, which is what each family still has in the
// receipt. It follows `split`, the receipt's exact shares, if it can. Otherwise it goes by the
// stakes, which stops rounding from giving a family more than it paid over several refunds. Returns
// none if the refund is more than is left.
fn send_back(
  refund: Price,
  split: Exact,
  edit stakes: List<Int>,
  edit rota: Rota,
) -> (Division, RefundRule)? {
  proved require stakes.size == rota.last_turns.size and every stake in stakes { stake >= 0 }
  proved require split.parts.size == stakes.size and split.amount > 0
  claim (result is none) == (refund > (old stakes).sum())
  claim if result is none { stakes == old stakes }
  claim rota.rounded
    == (old rota).rounded + if result is some((division, _)) { [division] } else { [] }
  claim stakes.size == (old stakes).size and rota.last_turns.size == stakes.size
  claim if result is some((division, _)) {
    division.exact.amount == refund
      and division.shares.size == stakes.size
      and stakes.sum() == (old stakes).sum() - refund
      and every i, stake in stakes { stake == (old stakes)[i] - division.shares[i] }
  }

  claim if result is some((division, rule)) {
    if fits_split(refund, split, old stakes) {
      rule == :original_split and follows_split(division, refund, split)
    } else {
      rule == :what_is_left
        and division.exact.unit == (old stakes).sum()
        and division.exact.parts == (old stakes).map(stake => refund * stake)
    }
  }

  // Nobody gets back more than they have left in the receipt.
  claim every stake in stakes { stake >= 0 }

  if refund > stakes.sum() { return none }
  (exact, rule) = match along_split(refund, split, stakes) {
    some(whole_cents) => (whole_cents, RefundRule.original_split)
    none => (Exact.in_proportion(refund, stakes), RefundRule.what_is_left)
  }

  division = rota.round(exact)
  stakes = added(stakes, division.shares.map(cents => -cents))
  (division, rule)
}

// Divides a refund by a receipt's exact shares. Returns none if a part has a fraction of a cent, or
// is more than its family has left.
fn along_split(refund: Price, split: Exact, stakes: [Int]) -> Exact? {
  proved require split.parts.size == stakes.size and split.amount > 0
  claim (result is not none) == fits_split(refund, split, stakes)
  claim if result is some(exact) {
    exact.amount == refund
      and exact.unit == 1
      and exact.parts.size == stakes.size
      and every i, cents in exact.parts {
        cents <= stakes[i] and cents * (split.amount * split.unit) == refund * split.parts[i]
      }
  }

  // A large refund times a large receipt's part is too much for an Int.
  whole = i128(split.amount) * split.unit
  var parts = List<Int>()
  for column, part in split.parts {
    invariant parts.sum() * whole == refund * split.parts[..column].sum()

    scaled = i128(refund) * part
    if scaled % whole != 0 or scaled / whole > stakes[column] { return none }
    parts.push(Int(scaled / whole))
  }

  Exact(refund, parts, 1)
}
