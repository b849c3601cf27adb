import test_tabs { css, open_tab }
import ./changes { Change }
import ./helpers { add_refund, open_sheet, repayments, seven, shares, sheet_of, three }
import ./money { Price }
import ./sample
import ./sheet { Repayment, Sheet }

with test_tabs

fn purchase(name: Str, amount: Price) -> Change { :add_purchase(name, amount, 1, :equal) }

fn refund(amount: Price, of: Id) -> Change { :add_refund("Refund", amount, 1, of) }

test "the example's refund comes back evenly, with no spare cent" {
  tab = open_tab("/")
  expect shares(tab)[5] == "−$1.50 −$1.50 −$1.50 −$1.50"
  expect tab.count(css(".refund .spare-cent")) == 0 and tab.count(css(".line .spare-cent")) == 9
  expect repayments(tab)
    == ["Park pays Okafor $89.54", "Rivera pays Okafor $9.37", "Rivera pays Lindqvist $46.89"]
}

test "an even refund comes back evenly, and the rest of the receipt as it was paid" {
  tab = open_sheet(sheet_of(seven, [purchase("Hall", 100_00), refund(70_00, 8), refund(30_00, 8)]))
  expect shares(tab) == [
    "$14.29 $14.29 $14.29 $14.29 $14.28 $14.28 $14.28",
    "−$10.00 −$10.00 −$10.00 −$10.00 −$10.00 −$10.00 −$10.00",
    "−$4.29 −$4.29 −$4.29 −$4.29 −$4.28 −$4.28 −$4.28",
  ]
}

test "an even refund of the largest receipt comes back evenly" {
  tab = open_sheet(sheet_of(seven, [purchase("Hall", 999_999_99), refund(700_000_00, 8)]))
  expect shares(tab)[1] == List.filled(7, "−$100,000.00").join(" ")
}

test "a refund follows a split by children, and gives an exempt family nothing" {
  edits: List<Change> = [
    :set_children(1, 2),
    :set_children(3, 4),
    :add_purchase("Hall", 100_00, 1, :children),
    :set_cell(5, 4, some(:exempt)),
    refund(35_00, 5),
  ]
  tab = open_sheet(sheet_of(three + ["Diaz"], edits))
  expect shares(tab) == ["$28.58 $14.28 $57.14 $0.00", "−$10.00 −$5.00 −$20.00 $0.00"]
}

test "an even refund goes by what's left if a family hasn't its part left" {
  edits = [purchase("Hall", 10_00), purchase("Cake", 10_00), refund(1_00, 5), refund(9_00, 5)]
  tab = open_sheet(sheet_of(three, edits))
  expect shares(tab)[1..] == ["$3.33 $3.34 $3.33", "−$0.34 −$0.33 −$0.33", "−$2.99 −$3.01 −$3.00"]
}

test "an even refund on a delivery stays even when another is added above it" {
  edits = [purchase("Cake", 30_00), :add_delivery("Van", 10_00, 1, [4], :by_goods), refund(3_00, 5)]
  tab = open_sheet(sheet_of(three, edits))
  expect shares(tab)[1..] == ["$3.34 $3.33 $3.33", "−$1.00 −$1.00 −$1.00"]
  add_refund(tab, "Cake", "1")
  expect shares(tab)[1..] == ["−$0.34 −$0.33 −$0.33", "$3.34 $3.33 $3.33", "−$1.00 −$1.00 −$1.00"]
}

test "an even refund uses nobody's turn" {
  edits = [purchase("Hall", 10_00), refund(3_00, 4), purchase("Cake", 3_00), refund(1_00, 6)]
  tab = open_sheet(sheet_of(three, edits))
  expect shares(tab)[1..] == ["−$1.00 −$1.00 −$1.00", "$1.00 $1.00 $1.00", "−$0.34 −$0.33 −$0.33"]
}

test "a sheet that was settled by the old rule keeps its record, and owes the cent that moved" {
  repaid = [Repayment { from: 3, to: 1, amount: 89_54 }, Repayment { from: 4, to: 1, amount: 9_38 }]
  agreed = [Repayment { from: 4, to: 2, amount: 46_89 }]
  tab = open_sheet(Sheet { ..sample.party, repaid, agreed })
  expect repayments(tab) == [
    "Okafor pays Lindqvist $0.01",
    "Park pays Okafor $89.54",
    "Rivera pays Okafor $9.38",
    "Rivera pays Lindqvist $46.88",
  ]
  expect tab.count(css(".settle .paid")) == 2
}

test "a refund goes back along the split, and can't be more than is left" {
  var stakes: List<Int> = [3000, 1000, 0], rota = Rota(3)
  split = Exact(stakes.sum(), stakes, 1)
  expect send_back(1000, split, edit stakes, edit rota)?.0.shares == [750, 250, 0]
  expect send_back(3001, split, edit stakes, edit rota) is none
  expect send_back(3000, split, edit stakes, edit rota)?.0.shares == [2250, 750, 0]
}

test "a receipt that's refunded a cent at a time gives everyone just what they paid" {
  var stakes: List<Int> = [1, 5, 2], rota = Rota(3), returned: List<Int> = [0, 0, 0]
  split = Exact(stakes.sum(), stakes, 1)
  for _ in 0..8 {
    (division, _) = send_back(1, split, edit stakes, edit rota) else panic("there's a cent left")
    returned = added(returned, division.shares)
  }

  expect returned == [1, 5, 2]
}
