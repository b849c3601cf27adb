fn goods(shares: [Int]) -> Division {
  var rota = Rota(shares.size)
  rota.round(Exact(shares.sum(), shares, 1))
}

test "a delivery charge follows the shares of everything that it brought" {
  exact = spread_delivery(600, [goods([1000, 1000, 0]), goods([0, 4000, 0])], 3)
    else panic("the goods cost something")
  var rota = Rota(3)
  expect rota.round(exact).shares == [100, 500, 0]
}

expect spread_delivery(600, [], 3) is none
