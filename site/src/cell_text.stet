// How a cell is typed, and how it's shown again.
import ./cells { Cell, Heads, max_heads }
import ./money { Cents, Currency, Percent }

const exemptions: List<Text> = ["x", "-", "–", "no", "out", "skip", "exempt"]

const head_words: List<Text> = [
  "kid", "kids", "child", "children", "head", "heads", "share", "shares",
]

pub type Mistake = not_a_sum | not_a_percentage | too_many_heads | unknown

// Returns none for an empty cell. A whole number by itself counts children.
pub fn read(typed: Str) -> Cell? fails Mistake {
  text = typed.trim()
  if text.is_empty() { return none }
  if exemptions.has(text.lower_ascii()) { return Cell.exempt }
  if text.strip_suffix("%") is some(number) { return read_percent(number.trim()) }
  if money.strip_symbol(text) is some(number) { return read_sum(number) }
  if read_count(text.lower_ascii()) is some(count) {
    return Cell.heads(Heads.of(count) else fail Mistake.too_many_heads)
  }

  if money.read_hundredths(text) is none { fail Mistake.unknown }
  read_sum(text)
}

fn read_percent(number: Str) -> Cell fails Mistake {
  hundredths = money.read_hundredths(number) else fail Mistake.not_a_percentage
  :percent(Percent.of(hundredths) else fail Mistake.not_a_percentage)
}

fn read_sum(number: Str) -> Cell fails Mistake {
  cents = money.read_hundredths(number) else fail Mistake.not_a_sum
  :fixed(Cents.of(cents) else fail Mistake.not_a_sum)
}

fn read_count(text: Str) -> Int? {
  for word in head_words {
    if text.strip_suffix(word) is some(number) { return number.trim().parse_digits(10) }
  }

  text.parse_digits(10)
}

pub fn write(cell: Cell, currency: Currency) -> Text {
  match cell {
    :fixed(cents) => currency.format(cents)
    :percent(percent) => money.format_percent(percent)
    :heads(count) => count.with_noun("kid", "kids")
    :exempt => "exempt"
  }
}

// Says how a text will be read, while it's still being typed.
pub fn preview(typed: Str, currency: Currency) -> Text {
  cell = read(typed) catch mistake { return mistake.advice(currency) }
  match cell {
    none => "Empty, so it takes the row's usual share"
    some(:fixed(cents)) => "A fixed {currency.format(cents)}"
    some(:percent(percent)) => "{money.format_percent(percent)} of the whole receipt"
    some(:heads(count)) =>
      "{count.with_noun("child", "children")}. For money, type {currency.symbol}{count}"
    some(:exempt) => "Exempt, so it pays nothing toward this"
  }
}

pub fn Mistake.advice(self, currency: Currency) -> Text {
  symbol = currency.symbol
  match self {
    :not_a_sum => "A fixed sum looks like {symbol}12.50, and is under a million."
    :not_a_percentage => "A percentage goes from 0% to 100%, with up to two decimals."
    :too_many_heads =>
      "A head count goes up to {max_heads}. For a fixed sum, put {symbol.trim()} in front."
    :unknown =>
      "Type a sum like {symbol}12, a percentage like 25%, a number of children, or x for exempt."
  }
}
