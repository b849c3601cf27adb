expect Currency.dollar.format(123_450) == "$1,234.50"
expect Currency.euro.format(-5) == "−€0.05"
expect [1, 0, -1].map(cents => Currency.pound.format_signed(cents)) == ["+£0.01", "£0.00", "−£0.01"]

expect [2500, 1250, 3333, 5].map(percent => format_percent(percent))
  == ["25%", "12.5%", "33.33%", "0.05%"]

test "a price is read as people write it" {
  typed = each("12.5", "12.50", " $12.50 ", "12,50 €", "kr 12,5")
  expect read_price(typed) == 1250
}

expect read_price("1,234") == 123_400
expect read_price(".5") == 50
expect read_price("12.") == 1200

expect read_price(each("kr.50", "Fr. 50", "50 kr.")) == 50_00
expect read_price("Fr.12.50") == 12_50
expect read_price(each("$.50", ".50", "Fr .50")) == 50

test "anything doubtful is refused" {
  typed = each(
    "",
    "$",
    ".",
    "0",
    "-5",
    "1.234",
    "0,125",
    "1,23,4",
    "1.234,50",
    "1e3",
    "1000000",
    "99999999999999999999",
  )
  expect read_price(typed) is none
}

test "a price reads back as it's written" (currency: Currency, price: Price) {
  expect read_price(currency.format(price)) == price
}
