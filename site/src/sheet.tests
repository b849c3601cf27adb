import ./sample

fn reads_back(saved: Sheet) -> Bool { read(json.encode(saved)) is not none }

test "a sheet that the page couldn't have written isn't read" {
  party = sample.party
  expect reads_back(party)
  expect not reads_back(Sheet { ..party, families: party.families + party.families })
  expect not reads_back(Sheet { ..party, next_id: 11 })
  expect not reads_back(Sheet { ..party, repaid: [Repayment { from: 1, to: 77, amount: 5 }] })
  expect not reads_back(Sheet {
    ..party,
    repaid: [Repayment { from: 1, to: 2, amount: money.max_owed }],
  })

  expect read(json.encode(party).replace("24000", "-1")) is none
}

// The example's rows are the hall, the magician, the cake, the bags, the balloons and a delivery.
fn reads_back_with(change: fn(edit Sheet)) -> Bool {
  var altered = sample.party
  change(edit altered)
  reads_back(altered)
}

test "a delivery can only list purchases that are above it" {
  expect reads_back_with(it => it.receipts[5].kind = :delivery([]))
  expect not reads_back_with(it => it.receipts.swap(4, 5))
  for id in [1, 10, 11, 77] {
    expect not reads_back_with(it => it.receipts[5].kind = :delivery([8, id]))
  }

  expect not reads_back_with(it => it.receipts[4].kind = :delivery([8]))
}

test "every family and row has a name, and no two families have the same one" {
  expect reads_back_with(it => it.receipts[1].name = "Balloons")
  for name in ["Okafor", " OKAFOR", "", "\u{a0}"] {
    expect not reads_back_with(it => it.families[3].name = name)
  }

  expect not reads_back_with(it => it.receipts[0].name = " ")
  expect not reads_back_with(it => it.receipts[4].refunds[0].name = "")
}

test "payers, cells and repayments name families that are on the sheet" {
  expect not reads_back_with(it => it.receipts[0].paid_by = 77)
  expect not reads_back_with(it => it.receipts[4].refunds[0].received_by = 5)
  stray = Split { cells: Map.of([77], id => (id, :fixed(100))) }
  expect not reads_back_with(it => it.receipts[0].kind = :purchase(stray))
  expect reads_back_with(it => it.repaid.push(Repayment { from: 1, to: 2, amount: 5 }))
  expect not reads_back_with(it => it.repaid.push(Repayment { from: 77, to: 2, amount: 5 }))
  expect not reads_back_with(it => it.repaid.push(Repayment { from: 2, to: 2, amount: 5 }))
}

test "a payment is between two families on the sheet, and its note keeps to the limit" {
  paid = Payment { from: 1, to: 2, amount: 5, note: "n".repeat(60) }
  expect reads_back_with(it => it.dealings.push(:payment(paid)))
  for wrong in [
    Payment { ..paid, from: 77 },
    Payment { ..paid, to: 77 },
    Payment { ..paid, to: 1 },
    Payment { ..paid, note: "n".repeat(61) },
  ] {
    expect not reads_back_with(it => it.dealings.push(:payment(wrong)))
  }
}

test "a let-off is between two families on the sheet" {
  to = each(1, 2, 77)
  expect reads_back_with(it => it.dealings.push(:let_off(Repayment { from: 1, to, amount: 5 })))
    == (to == 2)
}

test "a sheet holds 1,000 things on record, of all kinds together" {
  repaid = List.filled(400, Repayment { from: 1, to: 2, amount: 5 })
  paid = Dealing.payment(Payment { from: 1, to: 2, amount: 5 })
  expect reads_back(Sheet { ..sample.party, repaid, dealings: List.filled(600, paid) })
  expect not reads_back(Sheet { ..sample.party, repaid, dealings: List.filled(601, paid) })
}

test "a sheet that was saved before there were payments still reads" {
  text = json.encode(sample.party).replace(`"dealings":[],`, "")
  expect not text.contains("dealings") and read(text) == sample.party
}

test "a delivery that was saved before there was a choice is split by goods" {
  text = json.encode(sample.party).replace(`"spread":"by_goods",`, "")
  expect text.contains(`"kind":{"delivery":[8,9]},"refunds"`) and not text.contains("spread")
  expect read(text) == sample.party and read(text)?.receipts[5].spread == some(:by_goods)
}

// Removing a family leaves it in `agreed`, so sheets like this have been saved.
expect reads_back_with(it => it.agreed.push(Repayment { from: 77, to: 2, amount: 5 }))

test "no two families, receipts or refunds have the same id" {
  for id in [0, 1, 5, 9, 11, 12] {
    expect not reads_back_with(it => it.receipts[4].refunds[0].id = id)
  }

  for id in [0, 1, 6, 10, 12] { expect not reads_back_with(it => it.receipts[0].id = id) }
  for id in [0, 1, 5, 10, 12] {
    expect not reads_back_with(it => it.families.push(Family { id, name: "Quinn" }))
  }

  refund = sample.party.receipts[4].refunds[0]
  for row in [0, 4] {
    expect not reads_back_with(it => it.receipts[row].refunds.push(refund))
  }
}

fn crowded(family_count: Size, refund_count: Size) -> Sheet {
  families = List.filled_by(family_count, i => Family { id: i + 1, name: "Family {i}" })
  refunds = List.filled_by(refund_count, i => Refund {
    id: 101 + i,
    name: "Refund",
    amount: 1,
    received_by: 1,
  })

  hall = Receipt {
    id: 100,
    name: "Hall",
    amount: 900,
    paid_by: 1,
    kind: :purchase(Split {}),
    refunds,
  }

  Sheet { families, receipts: [hall], next_id: 1000 }
}

test "a sheet holds 40 families and 500 rows, and no more" {
  expect reads_back(crowded(40, 499))
  expect not reads_back(crowded(41, 0)) and not reads_back(crowded(1, 500))
}
