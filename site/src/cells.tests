import ./rounding { Rota }

fn shares(amount: Price, cells: [Cell]) -> List<Int> {
  var rota = Rota(cells.size)
  rota.round(resolve(amount, cells)).shares
}

test "a mixed row takes the sum and the percentage first, and divides the rest by heads" {
  cells: List<Cell> = [:fixed(2000), :percent(2500), :heads(2), :heads(1), :exempt]
  expect shares(12_000, cells) == [2000, 3000, 4667, 2333, 0]
}

test "sums and percentages may cover the whole receipt" {
  expect shares(1001, [:percent(5000), :percent(5000), :heads(3)]) == [501, 500, 0]
  expect shares(1000, [:fixed(400), :percent(6000)]) == [400, 600]
}

test "a row that promises too much or too little says by how much" {
  expect shares(1000, [:fixed(600), :percent(5000), :heads(1)]) fails Mismatch.over(100)
  expect shares(1000, [:fixed(600), :heads(0), :exempt]) fails Mismatch.short(400)
  expect shares(1000, [:percent(3333), :percent(3333), :percent(3333)]) fails Mismatch.short(0)
  expect shares(1000, []) fails Mismatch.short(1000)
}

test "the largest receipt can be split among a crowd" {
  var cells = List.filled(39, Cell.heads(max_heads))
  cells.push(:percent(9999))
  expect shares(money.max_cents, cells).sum() == money.max_cents
}
