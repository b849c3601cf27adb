// Sums of money are whole cents, and percentages are whole hundredths of a percent.

// This is 999,999.99, which keeps the exact fractions in a split well within an Int.
pub const max_cents = 99_999_999
pub const hundred_percent = 10_000

pub type Cents = Int where 0 <= it <= max_cents
pub type Price = Int where 1 <= it <= max_cents
pub type Percent = Int where 0 <= it <= hundred_percent

// A family can owe for many receipts at once, so this goes far beyond the largest price.
pub const max_owed = max_cents * 1_000_000

pub type Owed = Int where 1 <= it <= max_owed

// Adds two rows of sums, family by family.
pub fn added(left: [Int], right: [Int]) -> List<Int> {
  proved require left.size == right.size
  claim result.size == left.size and result.sum() == left.sum() + right.sum()
  claim every i, total in result { total == left[i] + right[i] }

  var totals = List<Int>()
  for i, number in left { totals.push(number + right[i]) }
  totals
}

// Each of these has a hundred cents, or the like, to the unit.
pub table Currency | symbol: Str | label: Str {
  dollar           | "$"         | "Dollars"
  euro             | "€"         | "Euros"
  pound            | "£"         | "Pounds"
  rupee            | "₹"         | "Rupees"
  franc            | "Fr "       | "Francs"
  crown            | "kr "       | "Crowns"
}

// Writes a sum such as "$1,234.50" or "−$3.00".
pub fn Currency.format(self, cents: Int) -> Text {
  sign = if cents < 0 { "−" } else { "" }
  "{sign}{@symbol}{(cents.abs() / 100).with_commas()}.{(cents.abs() % 100).zero_pad(2)}"
}

// Writes a gain with a plus sign.
pub fn Currency.format_signed(self, cents: Int) -> Text {
  if cents > 0 { "+{@format(cents)}" } else { @format(cents) }
}

// Writes a percentage without needless zeros, such as "25%" or "12.5%".
pub fn format_percent(percent: Percent) -> Text {
  if percent % 100 == 0 { return "{percent / 100}%" }
  if percent % 10 == 0 { return "{percent / 100}.{percent % 100 / 10}%" }
  "{percent / 100}.{(percent % 100).zero_pad(2)}%"
}

// How the symbol can be typed, longest first. An abbreviation may end in a dot.
fn Currency.spellings(self) -> List<Text> {
  symbol = @symbol.trim()
  if self is :franc | :crown { ["{symbol}.", symbol] } else { [symbol] }
}

// Returns what's left once a currency's symbol is taken off either end, or none if there isn't one.
// Any symbol will do, since not every keyboard has them all.
pub fn strip_symbol(text: Str) -> Str? {
  for currency in Currency.all {
    for symbol in currency.spellings() {
      if text.strip_prefix(symbol) is some(number) { return number.trim() }
      if text.strip_suffix(symbol) is some(number) { return number.trim() }
    }
  }

  none
}

pub fn read_price(text: Str) -> Price? {
  trimmed = text.trim()
  Price.of(try read_hundredths(strip_symbol(trimmed) else trimmed))
}

// Reads a number with up to two decimals, such as "12", "12.5", "12,50" or "1,234.50". It refuses
// "1.234", which could be either a thousand or a slip.
pub fn read_hundredths(text: Str) -> Int? {
  (whole, decimals) = cut_decimals(text)
  if decimals.size > 2 or (whole.is_empty() and decimals.is_empty()) { return none }
  units = if whole.is_empty() { 0 } else { try read_grouped(whole) }
  (try units.checked_mul(100)).checked_add(try decimals.pad_end(2, fill: '0').parse_digits(10))
}

// A comma is a decimal mark if it can't be separating thousands.
fn cut_decimals(text: Str) -> (Str, Str) {
  if text.cut('.') is (whole, some(decimals)) { return (whole, decimals) }
  if text.cut(',') is (whole, some(decimals)) and decimals.size <= 2 { return (whole, decimals) }
  (text, "")
}

fn read_grouped(digits: Str) -> Int? {
  number = try digits.replace(",", "").parse_digits(10)
  if digits.has(',') and digits != number.with_commas() { return none }
  number
}
