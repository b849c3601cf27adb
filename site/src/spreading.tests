fn goods(shares: [Int]) -> Division {
  var rota = Rota(shares.size)
  rota.round(Exact(shares.sum(), shares, 1))
}

test "a delivery charge follows the shares of everything that it brought" {
  exact = spread_delivery(600, [goods([1000, 1000, 0]), goods([0, 4000, 0])], 3)
    else panic("the goods cost something")
  var rota = Rota(3)
  expect rota.round(exact).shares == [100, 500, 0]
}

expect spread_delivery(600, [], 3) is none

test "a refund goes back along the split, and can't be more than is left" {
  var stakes: List<Int> = [3000, 1000, 0], rota = Rota(3)
  split = goods(stakes).exact
  expect send_back(1000, split, edit stakes, edit rota)?.0.shares == [750, 250, 0]
  expect send_back(3001, split, edit stakes, edit rota) is none
  expect send_back(3000, split, edit stakes, edit rota)?.0.shares == [2250, 750, 0]
}

test "a receipt that's refunded a cent at a time gives everyone just what they paid" {
  var stakes: List<Int> = [1, 5, 2], rota = Rota(3), returned: List<Int> = [0, 0, 0]
  split = goods(stakes).exact
  for _ in 0..8 {
    (division, _) = send_back(1, split, edit stakes, edit rota) else panic("there's a cent left")
    returned = added(returned, division.shares)
  }

  expect returned == [1, 5, 2]
}
