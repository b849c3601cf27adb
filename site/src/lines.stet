// A line is one row of the grid, once its shares have been worked out.
import ./cells { Mismatch }
import ./money { Price }
import ./rounding { Division }
import ./sheet { Family, Id, Split, Spread }

// Why a line can't be counted yet.
pub type Problem =
  | mismatch(Mismatch)
  | no_payer
  | nothing_delivered
  // It follows another line's shares, and that one has a problem.
  | waiting
  | refund_too_large(left: Int)

// `payer` is the column of the family that paid the shop, or that the shop paid back.
pub type Outcome = counted(payer: Size, division: Division) | left_out(Problem)

// What kind of row a line is, with what only that kind has.
pub type Source =
  | purchase(Split)
  | delivery(brought: List<Id>, spread: Spread)
  // A refund that's left out wasn't divided, so it has no rule.
  | refund(of: Id, rule: RefundRule?)

// What a refund was divided in proportion to: its receipt's exact shares, or what each family had
// left in the receipt.
pub type RefundRule = original_split | what_is_left

pub data Line {
  key id: Id,
  name: Text,
  amount: Price,
  payer_id: Id,
  source: Source,
  outcome: Outcome,
}

// Whether the line is left out, or else has a share for each family, and those add up to the cent.
pub spec fn Line.adds_up(self, family_count: Int) -> Bool {
  if @outcome is :counted(payer, division) {
    payer < family_count
      and division.shares.size == family_count
      and division.shares.sum() == @amount
  }
}

// Whether the line has this amount and, if it's counted, credits this family with it.
pub spec fn has_amount_and_payer(
  line: Line,
  amount: Int,
  payer_id: Id,
  families: [Family],
) -> Bool {
  line.amount == amount
    and line.payer_id == payer_id
    and if line.outcome is :counted(payer, _) {
      payer < families.size and families[payer].id == payer_id
    }
}

// A family's share of the charge or the refund. Nobody has a share of a line that's left out.
pub fn Line.share(self, column: Int) -> Int {
  if @outcome is :counted(_, division) and 0 <= column < division.shares.size {
    division.shares[column]
  } else {
    0
  }
}

// The largest sum in any family's cell. On a line that's left out, that can only be a fixed one.
pub fn Line.largest_part(self) -> Int {
  if @outcome is :counted(_, division) { return division.shares.max() else 0 }
  :purchase(split) = @source else return 0
  split.cells.values().map(cell => if cell is :fixed(cents) { Int(cents) } else { 0 }).max() else 0
}

pub fn Line.has_spare_cent(self, column: Int) -> Bool {
  @outcome is :counted(_, division)
    and 0 <= column < division.shares.size
    and division.has_spare_cent(column)
}

pub fn Line.exempts(self, family: Id) -> Bool {
  @source is :purchase(split) and split.cells.get(family) == some(:exempt)
}

pub fn Line.is_refund(self) -> Bool { @source is :refund(_, _) }

// What the line adds to the party's cost, which is negative for a refund.
pub fn Line.cost(self) -> Int {
  if @outcome is :left_out(_) { 0 } else if @is_refund() { -@amount } else { @amount }
}

// A family's part of that cost.
pub fn Line.cost_to(self, column: Int) -> Int {
  claim match (@outcome, @source) {
    (:left_out(_), _) => result == 0
    (:counted(_, division), source) => if 0 <= column < division.shares.size {
      result == division.shares[column] * if source is :refund(_, _) { -1 } else { 1 }
    }
  }

  if @is_refund() { -@share(column) } else { @share(column) }
}

// How much of that cost came out of a family's own pocket.
pub fn Line.paid_by(self, column: Int) -> Int {
  // A refund counts against whoever was handed it.
  claim result == match (@outcome, @source) {
    (:counted(payer, _), :purchase(_) | :delivery(_, _)) if payer == column => @amount
    (:counted(payer, _), :refund(_, _)) if payer == column => -@amount
    else => 0
  }

  if @outcome is :counted(payer, _) and payer == column { @cost() } else { 0 }
}

pub fn Line.problem(self) -> Problem? {
  if @outcome is :left_out(problem) { problem } else { none }
}

// A receipt's own line, and those of its refunds.
pub data Entry { charge: Line, refunds: List<Line> }

pub spec fn Entry.adds_up(self, family_count: Int) -> Bool {
  @charge.adds_up(family_count) and every refund in @refunds { refund.adds_up(family_count) }
}

pub spec fn charges_of(entries: [Entry]) -> List<Line> { entries.map(entry => entry.charge) }

pub spec fn refunds_of(entries: [Entry]) -> List<Line> { entries.flat_map(entry => entry.refunds) }
