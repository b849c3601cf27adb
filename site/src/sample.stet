// The party that a first visit shows. It has every kind of cell and row.
import ./cells { Cell }
import ./sheet { Basis, Family, Id, Kind, Receipt, Refund, Sheet, Split }

const okafor = 1
const lindqvist = 2
const park = 3
const rivera = 4

pub const party = Sheet {
  title: "Four friends turn seven",
  families: [
    Family { id: okafor, name: "Okafor", children: 2 },
    Family { id: lindqvist, name: "Lindqvist", children: 1 },
    Family { id: park, name: "Park", children: 3 },
    Family { id: rivera, name: "Rivera", children: 2 },
  ],
  receipts: [
    Receipt {
      id: 5,
      name: "Trampoline hall",
      amount: 240_00,
      paid_by: okafor,
      kind: purchase(:children),
    },
    Receipt {
      id: 6,
      name: "Magician",
      amount: 150_00,
      paid_by: lindqvist,
      kind: purchase(:equal, [(lindqvist, :percent(40_00)), (rivera, :fixed(20_00))]),
    },
    Receipt {
      id: 7,
      name: "Dinosaur cake",
      amount: 64_00,
      paid_by: rivera,
      kind: purchase(:equal, [(lindqvist, :exempt)]),
    },
    Receipt {
      id: 8,
      name: "Party bags",
      amount: 47_60,
      paid_by: park,
      kind: purchase(:children, [(okafor, :heads(3))]),
    },
    Receipt {
      id: 9,
      name: "Balloons",
      amount: 31_99,
      paid_by: park,
      kind: purchase(:equal),
      refunds: [Refund { id: 10, name: "Unopened pack", amount: 6_00, received_by: park }],
    },
    Receipt {
      id: 11,
      name: "Party shop delivery",
      amount: 7_95,
      paid_by: park,
      kind: :delivery([8, 9]),
    },
  ],
  next_id: 12,
}

fn purchase(basis: Basis, typed: [(Id, Cell)] = []) -> Kind {
  :purchase(Split { basis, cells: Map.of(typed, pair => pair) })
}
