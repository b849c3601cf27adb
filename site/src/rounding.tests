test "the spare cent goes round the families in turn" {
  var rota = Rota(3)
  ten_dollars = Exact.in_proportion(1000, [1, 1, 1])
  expect rota.round(ten_dollars).shares == [334, 333, 333]
  expect rota.round(ten_dollars).shares == [333, 334, 333]
  expect rota.round(ten_dollars).shares == [333, 333, 334]
  expect rota.round(ten_dollars).shares == [334, 333, 333]
}

test "several spare cents carry on from where the last ones stopped" {
  var rota = Rota(4)
  expect rota.round(Exact.in_proportion(3, [1, 1, 1, 1])).shares == [1, 1, 1, 0]
  expect rota.round(Exact.in_proportion(2, [1, 1, 1, 1])).shares == [1, 0, 0, 1]
  expect rota.round(Exact.in_proportion(3, [1, 1, 1, 1])).shares == [0, 1, 1, 1]
}

test "a family that doesn't share a receipt keeps its place for the next" {
  var rota = Rota(3)
  expect rota.round(Exact.in_proportion(101, [0, 1, 1])).shares == [0, 51, 50]
  expect rota.round(Exact.in_proportion(100, [1, 1, 1])).shares == [34, 33, 33]
  expect rota.round(Exact.in_proportion(100, [1, 1, 1])).shares == [33, 33, 34]
}

test "a share that's already whole gets no spare cent" {
  var rota = Rota(3)
  expect rota.round(Exact.in_proportion(102, [2, 1, 1])).shares == [51, 26, 25]
}

type FamilyCount = Size where 1 <= it <= 9

test "families that share everything equally are never over a cent apart" (
  count: FamilyCount,
  amounts: List<u16>,
) {
  var rota = Rota(count), totals = List.filled(count, 0)
  for amount in amounts {
    for i, cents in rota.round(Exact.in_proportion(amount, List.filled(count, 1))).shares {
      totals[i] += cents
    }

    expect totals.all(one => totals.all(other => one - other <= 1))
  }
}
