import ./sheet { Receipt, Refund, Split }

// Ames pays 90 for a hall, of which Bell is handed 30 back. Cruz's cake promises too much.
fn party() -> Sheet {
  refund = Refund { id: 6, name: "Deposit", amount: 3000, received_by: 2 }
  too_much = Split { cells: Map.of([1], id => (id, :fixed(9999))) }
  Sheet {
    families: [
      Family { id: 1, name: "Ames" },
      Family { id: 2, name: "Bell" },
      Family { id: 3, name: "Cruz" },
    ],
    receipts: [
      Receipt {
        id: 4,
        name: "Hall",
        amount: 9000,
        paid_by: 1,
        kind: :purchase(Split {}),
        refunds: [refund],
      },
      Receipt { id: 5, name: "Cake", amount: 2000, paid_by: 3, kind: :purchase(too_much) },
    ],
  }
}

test "a refund counts against whoever was handed it, and a line that's left out counts for nobody" {
  ledger = Ledger(party())
  expect ledger.total() == 6000 and ledger.left_out_count() == 1
  expect [0, 1, 2].map(column => (ledger.paid_by(column), ledger.cost_to(column)))
    == [(9000, 2000), (-3000, 2000), (0, 2000)]
  expect ledger.plan
    == [Transfer { from: 1, to: 0, amount: 5000 }, Transfer { from: 2, to: 0, amount: 2000 }]
}

test "a repayment that has been made moves both balances" {
  repaid = [Repayment { from: 2, to: 1, amount: 5000 }]
  expect Ledger(Sheet { ..party(), repaid }).balances == [2000, 0, -2000]
}

expect Ledger(Sheet {}).balances == []
