import ./cells { Cell }
import ./money { Price }
import ./sheet { Basis, Id, Refund }

const families: List<Family> = [
  Family { id: 1, name: "Ames", children: 2 },
  Family { id: 2, name: "Bell", children: 1 },
  Family { id: 3, name: "Cruz", children: 0 },
]

fn purchase(id: Id, amount: Price, typed: [(Id, Cell)] = [], basis: Basis = :equal) -> Receipt {
  split = Split { basis, cells: Map.of(typed, pair => pair) }
  Receipt { id, name: "Purchase", amount, paid_by: 1, kind: :purchase(split) }
}

fn delivery(id: Id, amount: Price, brought: [Id]) -> Receipt {
  Receipt { id, name: "Delivery", amount, paid_by: 2, kind: :delivery(brought) }
}

fn refunded(receipt: Receipt, amounts: [Price]) -> Receipt {
  refunds = amounts.map(amount => Refund { id: 99, name: "Refund", amount, received_by: 1 })
  Receipt { ..receipt, refunds }
}

fn lines_of(receipts: [Receipt]) -> List<Line> {
  enter_all(receipts, families).flat_map(entry => [entry.charge] + entry.refunds)
}

fn shares(receipts: [Receipt]) -> List<List<Int>> {
  lines_of(receipts).map(line => [line.share(0), line.share(1), line.share(2)])
}

fn problems(receipts: [Receipt]) -> List<Problem?> {
  lines_of(receipts).map(line => line.problem())
}

test "an empty cell is one head, or else the family's children" {
  expect shares([purchase(10, 900), purchase(11, 900, basis: :children)])
    == [[300, 300, 300], [600, 300, 0]]
  expect shares([purchase(10, 900, [(3, :heads(6))], basis: :children)]) == [[200, 100, 600]]
}

test "spare cents rotate down the sheet, through deliveries, and past refunds" {
  receipts = [
    refunded(purchase(10, 100), [1]),
    purchase(11, 300),
    delivery(12, 100, [11]),
    purchase(13, 100),
  ]
  expect shares(receipts) == [[34, 33, 33], [1, 0, 0], [100, 100, 100], [33, 34, 33], [33, 33, 34]]
}

test "refunds take their spare cents in turn from one receipt to the next" {
  receipts = [
    refunded(purchase(10, 300), [100]),
    refunded(delivery(11, 300, [10]), [100]),
    refunded(purchase(12, 300), [301, 100]),
  ]
  expect shares(receipts).filter(row => row.sum() == 100)
    == [[34, 33, 33], [33, 34, 33], [33, 33, 34]]
}

test "a row that's left out takes nobody's turn" {
  unpaid = Receipt { ..purchase(11, 100), paid_by: 7 }
  broken = purchase(12, 100, [(1, :fixed(101))])
  expect shares([purchase(10, 100), unpaid, broken, delivery(13, 100, [12]), purchase(14, 100)])[4]
    == [33, 34, 33]
}

test "an exempt family pays for neither the item nor its delivery, and gets none of its refund" {
  cake = refunded(purchase(10, 1000, [(1, :exempt)]), [200])
  expect shares([cake, purchase(11, 300), delivery(12, 50, [10])])
    == [[0, 500, 500], [0, 100, 100], [100, 100, 100], [0, 25, 25]]
}

test "a delivery charge can be refunded too" {
  expect shares([purchase(10, 900, basis: :children), refunded(delivery(11, 60, [10]), [30])])[2]
    == [20, 10, 0]
}

test "a row that doesn't add up is left out, with its refunds and its delivery" {
  broken = refunded(purchase(10, 1000, [(1, :fixed(1200))]), [100])
  expect problems([broken, purchase(11, 300), delivery(12, 50, [10, 11])])
    == [some(:mismatch(:over(200))), some(:waiting), none, some(:waiting)]
}

test "a refund of more than is left is left out, and a later one that fits is counted" {
  expect problems([refunded(purchase(10, 1000), [700, 301, 300])])
    == [none, none, some(:refund_too_large(300)), none]
}

test "a delivery of nothing, and a receipt that nobody paid, are left out" {
  expect problems([delivery(10, 50, []), Receipt { ..purchase(11, 100), paid_by: 7 }])
    == [some(:nothing_delivered), some(:no_payer)]
}

fn equally(receipt: Receipt) -> Receipt { Receipt { ..receipt, spread: :equal } }

test "a family with no share of the goods pays an equal part, unless it's exempt from them all" {
  van = equally(delivery(12, 900, [10, 11]))
  cake = purchase(10, 1000, [(3, :exempt)])
  for cell in [Cell.fixed(0), :percent(0), :heads(0)] {
    expect shares([cake, purchase(11, 300, [(3, cell)]), van])[2] == [300, 300, 300]
  }

  expect shares([cake, purchase(11, 300, basis: :children), van])[2] == [300, 300, 300]
  expect shares([cake, purchase(11, 300, [(3, :exempt)]), van])[2] == [450, 450, 0]
}

test "an exemption from something else doesn't get a family out of an equal part" {
  cake = purchase(10, 1000, [(3, :exempt)])
  expect shares([cake, purchase(11, 300), equally(delivery(12, 900, [11]))])[2] == [300, 300, 300]
}

test "a delivery that's split equally still needs goods, all of them counted" {
  broken = purchase(11, 1000, [(1, :fixed(1200))])
  vans = [equally(delivery(12, 50, [])), equally(delivery(13, 50, [10, 11]))]
  expect problems([purchase(10, 300), broken] + vans)[2..]
    == [some(:nothing_delivered), some(:waiting)]
}

// Only a link that was written by hand could have this.
expect shares([equally(purchase(10, 900, basis: :children))]) == [[600, 300, 0]]
