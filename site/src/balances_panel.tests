import test_tabs { css, open_tab }
import ./helpers { open_sheet, seven, sheet_of, standings }

with test_tabs

test "each family's balance is in words and in a bar" {
  tab = open_tab("/")
  expect standings(tab) == [
    "Okafor gets back $98.91",
    "Lindqvist gets back $46.89",
    "Park owes $89.54",
    "Rivera owes $56.26",
  ]
  expect tab.count(css(".track .owes")) == 2
  bar = tab.attribute(css("[role=tab]:nth-child(3) .owes"), "style") else ""
  expect bar.contains("width: 45%")
}

test "a family's statement accounts for its balance" {
  tab = open_tab("/")
  tab.click(css("[role=tab]", showing: "Park"))
  expect tab.texts(css(".statement h4")) == ["Paid to shops +$81.54", "Share of the party −$171.08"]
  expect tab.texts(css(".statement li")) == [
    "Party bags +$47.60",
    "Balloons +$31.99",
    "Unopened pack (refund on Balloons) Was handed this refund −$6.00",
    "Party shop delivery +$7.95",
    "Trampoline hall 3 of 8 kids sharing $240.00 −$90.00",
    "Magician 1 of 2 shares in the $70.00 left −$35.00",
    "Dinosaur cake 1 of 3 shares in $64.00 −$21.33",
    "Party bags 3 of 9 kids sharing $47.60, plus a spare cent −$15.87",
    "Balloons 1 of 4 shares in $31.99, plus a spare cent −$8.00",
    "Unopened pack (refund on Balloons) 1/4 of $6.00, as the receipt was split +$1.50",
    "Party shop delivery Has $23.87 of the $79.59 of goods delivered −$2.38",
  ]
  expect tab.texts(css(".verdict")) == ["Park owes $89.54"]
}

test "a refund that's just named Refund is listed by its receipt" {
  tab = open_sheet(sheet_of(seven, [
    :add_purchase("Hall", 100_00, 1, :equal), :add_refund("Refund", 70_00, 1, 8),
  ]))
  expect tab.texts(css(".statement li")) == [
    "Hall +$100.00",
    "Refund on Hall Was handed this refund −$70.00",
    "Hall 1 of 7 shares in $100.00, plus a spare cent −$14.29",
    "Refund on Hall 1/7 of $70.00, as the receipt was split +$10.00",
  ]
}
