import ./sample

fn notes(column: Size) -> List<Text> {
  shares(column, Ledger(sample.party), sample.party).map(item => item.note)
}

test "each share comes with its reason" {
  expect notes(0) == [
    "2 of 8 kids sharing $240.00",
    "1 of 2 shares in the $70.00 left",
    "1 of 3 shares in $64.00, plus a spare cent",
    "3 of 9 kids sharing $47.60",
    "1 of 4 shares in $31.99, plus a spare cent",
    "Had $8.00 of the $31.99 left in the receipt, plus a spare cent",
    "Has $23.86 of the $79.59 of goods delivered, plus a spare cent",
  ]
  expect notes(1)[1..3] == ["40% of $150.00", "Exempt"]
  expect notes(3)[1] == "A fixed sum"
}
