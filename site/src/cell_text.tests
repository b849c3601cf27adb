expect read("  ") is none
expect read("$12") == Cell.fixed(1200)
expect read("12.50") == Cell.fixed(1250)
expect read("12") == Cell.heads(12)
expect read("2 Kids") == Cell.heads(2)
expect read("2 shares") == Cell.heads(2)
expect read("12.5 %") == Cell.percent(1250)
expect read("X") == Cell.exempt

expect read("150") fails Mistake.too_many_heads
expect read("101%") fails Mistake.not_a_percentage
expect read("$1.234") fails Mistake.not_a_sum
expect read("-3") fails Mistake.unknown
expect read("1.5 kids") fails Mistake.unknown

test "a cell reads back as it's written" (cell: Cell, currency: Currency) {
  expect read(write(cell, currency)) == cell
}
