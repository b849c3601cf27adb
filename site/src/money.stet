// Sums of money are whole cents, and percentages are whole hundredths of a percent.

// This is 999,999.99, which keeps the exact fractions in a split well within an Int.
pub const max_cents = 99_999_999
pub const hundred_percent = 10_000

pub type Cents = Int where 0 <= it <= max_cents
pub type Price = Int where 1 <= it <= max_cents
pub type Percent = Int where 0 <= it <= hundred_percent

// A family can owe for many receipts at once, so this goes far beyond the largest price.
pub type Owed = Int where 1 <= it <= max_cents * 1_000_000
