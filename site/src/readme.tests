// Follows the example in README.md, step by step.
import test_tabs { css, open_tab }
import ./helpers { add_receipt, add_refund, enter, pick, repayments, shares, totals }

with test_tabs

test "the README's example goes from a blank sheet to its repayments" {
  set_time_limit(120s)
  tab = open_tab("/")
  tab.click("Start your own")
  for (name, children) in [("Ames", "2"), ("Bell", "1"), ("Cruz", "1")] {
    tab.type("New family", name)
    tab.type("Children", children)
    tab.click("Add family")
  }

  tab.click("Done")
  tab.type("Split", "By children")
  add_receipt(tab, "Hall", "100", "Ames")
  tab.type("Split", "Equally")
  add_receipt(tab, "Cake", "40", "Bell")
  enter(tab, "Cruz's part of Cake", "x")
  pick(tab, "Cake", "Add a delivery charge…")
  tab.type(css("#new-delivery-amount"), "5")
  tab.click("Add the charge")
  add_refund(tab, "Hall", "20")

  expect shares(tab)
    == ["$50.00 $25.00 $25.00", "−$10.00 −$5.00 −$5.00", "$20.00 $20.00 $0.00", "$2.50 $2.50 $0.00"]
  expect totals(tab) == [
    "Share of the party $125.00 $62.50 $42.50 $20.00",
    "Paid to shops, less refunds $125.00 $80.00 $45.00 $0.00",
    "Balance +$17.50 +$2.50 −$20.00",
  ]
  expect repayments(tab) == ["Cruz pays Ames $17.50", "Cruz pays Bell $2.50"]
  tab.click("Copy for the group chat")
  expect (tab.copied() else "").starts_with("The party: $125.00 in all\n")
  tab.click("Cruz pays Ames $17.50")
  expect tab.texts(css(".lead")) == ["One repayment brings every balance to zero."]
}
