// Resolves a row whose cells mix fixed sums, percentages, head counts and exemptions.
import ./money { Cents, Percent, Price, hundred_percent }
import ./rounding { Exact }

pub const max_heads = 99

pub type Heads = Int where 0 <= it <= max_heads
pub type Cell = fixed(Cents) | percent(Percent) | heads(Heads) | exempt

// The cells promise more than the receipt, or less with nobody to take the rest. The gap is rounded
// down, so it's 0 if it's under a cent.
pub type Mismatch = over(cents: Int) | short(cents: Int)

// What a cell promises before any heads are counted, in ten-thousandths of a cent.
fn Cell.pledge(self, amount: Price) -> Int {
  match self {
    :fixed(cents) => cents * hundred_percent
    :percent(percent) => amount * percent
    :heads(_) | :exempt => 0
  }
}

pub fn Cell.head_count(self) -> Int {
  if self is :heads(count) { count } else { 0 }
}

// What the fixed sums and percentages leave for the head counts, in ten-thousandths of a cent.
pub fn rest(amount: Price, cells: [Cell]) -> Int {
  amount * hundred_percent - cells.sum(cell => cell.pledge(amount))
}

// What a cell means, if its family's exact share is `part / unit` cents.
pub spec fn Cell.allows(self, amount: Int, part: Int, unit: Int) -> Bool {
  match self {
    :fixed(cents) => part == cents * unit
    :percent(percent) => part * 10_000 == amount * percent * unit
    :heads(count) => count > 0 or part == 0
    :exempt => part == 0
  }
}

// The claims' own version of `rest`, which shares no code with it.
spec fn left_over(amount: Int, cells: [Cell]) -> Int {
  amount * 10_000 - cells.sum(cell => match cell {
    :fixed(cents) => cents * 10_000
    :percent(percent) => amount * percent
    else => 0
  })
}

spec fn all_heads(cells: [Cell]) -> Int {
  cells.sum(cell => if cell is :heads(count) { count } else { 0 })
}

spec fn add_up(amount: Int, cells: [Cell]) -> Bool {
  left_over(amount, cells) == 0 or (left_over(amount, cells) > 0 and all_heads(cells) > 0)
}

// Whether the cells add up, and each has its exact share. Every head takes an equal part of the
// rest.
pub spec fn is_resolved(exact: Exact, amount: Int, cells: [Cell]) -> Bool {
  add_up(amount, cells)
    and exact.amount == amount
    and exact.parts.size == cells.size
    and every i, cell in cells {
      cell.allows(amount, exact.parts[i], exact.unit)
        and if cell is :heads(count) {
          exact.parts[i] * all_heads(cells) * 10_000
            == count * left_over(amount, cells) * exact.unit
        }
    }
}

// Whether the cells don't add up, and are out by this much.
pub spec fn is_mismatch(mismatch: Mismatch, amount: Int, cells: [Cell]) -> Bool {
  left = left_over(amount, cells)
  not add_up(amount, cells) and match mismatch {
    :over(cents) => left < 0 and cents == -left / 10_000
    :short(cents) => left > 0 and cents == left / 10_000
  }
}

// Fixed sums and percentages of the whole receipt come first, and the rest is divided by heads.
pub fn resolve(amount: Price, cells: [Cell]) -> Exact fails Mismatch {
  claim succeeds == add_up(amount, cells)
  claim if succeeds { is_resolved(result, amount, cells) }
  claim if fails mismatch { is_mismatch(mismatch, amount, cells) }

  for_heads = rest(amount, cells)
  heads = cells.sum(cell => cell.head_count())
  if for_heads < 0 { fail Mismatch.over(-for_heads / hundred_percent) }
  if for_heads > 0 and heads == 0 { fail Mismatch.short(for_heads / hundred_percent) }

  scale = max(heads, 1)
  parts = cells.map(cell => cell.pledge(amount) * scale + cell.head_count() * for_heads)
  Exact(amount, parts, hundred_percent * scale)
}
