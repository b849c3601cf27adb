import test_tabs { css, open_tab }
import ./helpers { add_refund, shares, standings }

with test_tabs

const amount = "new-refund-amount"

test "a refund goes back along a mixed split, and counts against whoever was handed it" {
  tab = open_tab("/")
  add_refund(tab, "Magician", "30")
  expect shares(tab)[2] == "−$7.00 −$12.00 −$7.00 −$4.00"
  expect standings(tab) == [
    "Okafor gets back $105.91",
    "Lindqvist gets back $28.89",
    "Park owes $82.54",
    "Rivera owes $52.26",
  ]
}

test "a full refund returns each family's share to the cent, and nothing to an exempt one" {
  tab = open_tab("/")
  tab.click("Add refund")
  tab.type("Refund on", "Dinosaur cake ($64.00)")
  tab.type(css("#{amount}"), "64")
  tab.click("Add the refund")
  expect shares(tab)[2..4] == ["$21.34 $0.00 $21.33 $21.33", "−$21.34 $0.00 −$21.33 −$21.33"]
  expect standings(tab)[3] == "Rivera owes $98.93"
}

test "a refund needs a receipt, and can't be more than is left of it" {
  tab = open_tab("/")
  tab.click("Add refund")
  tab.click("Add the refund")
  expect tab.is_visible("Choose the receipt that was refunded.")
  tab.type("Refund on", "Balloons ($31.99)")
  expect tab.is_visible("Up to $25.99 can be refunded.")
  tab.type(css("#{amount}"), "26")
  tab.click("Add the refund")
  expect tab.is_visible("Only $25.99 of that receipt is left to refund.")
  tab.click("Cancel")
  expect shares(tab).size == 7 and tab.is_disabled("Undo")
}
