expect read("  ") is none
expect read("$12") == Cell.fixed(1200)
expect read("12.50") == Cell.fixed(1250)
expect read("12") == Cell.heads(12)
expect read("2 Kids") == Cell.heads(2)
expect read("2 shares") == Cell.heads(2)
expect read("12.5 %") == Cell.percent(1250)
expect read("X") == Cell.exempt

expect read("150") fails Mistake.too_many_heads
expect read("101%") fails Mistake.not_a_percentage
expect read("$1.234") fails Mistake.not_a_sum
expect read("-3") fails Mistake.unknown
expect read("1.5 kids") fails Mistake.unknown

test "a cell reads back as it's written" (cell: Cell, currency: Currency) {
  expect read(write(cell, currency)) == cell
}

// The ways that people write a sum's digits. Only one under a unit can begin with its dot.
fn numbers_for(price: money.Price) -> List<Text> {
  (units, cents) = (price / 100, (price % 100).zero_pad(2))
  var numbers: List<Text> = ["{units}.{cents}", "{units},{cents}", "{units.with_commas()}.{cents}"]
  if cents == "00" { numbers.extend(["{units}", "{units}.", units.with_commas()]) }
  if units == 0 { numbers.push(".{cents}") }
  numbers
}

test "a sum is the same however its symbol is written, in a cell or as a price" (
  drawn: money.Price,
) {
  for price in [drawn, drawn % 99 + 1, max(drawn / 100, 1) * 100] {
    for symbol in ["$", "€", "£", "₹", "Fr", "Fr.", "kr", "kr."] {
      for number in numbers_for(price) {
        var spellings: List<Text> = ["{symbol} {number}", "{number}{symbol}", "{number} {symbol}"]

        // That would be a dot straight after the letters, which is the symbol's.
        if not (symbol is "Fr" | "kr" and number.starts_with(".")) {
          spellings.push("{symbol}{number}")
        }

        for typed in spellings {
          expect (typed, money.read_price(typed)) == (typed, some(price))
          expect read(typed) == Cell.fixed(price)
        }
      }
    }
  }
}
