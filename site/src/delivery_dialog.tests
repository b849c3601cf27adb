import test_tabs { css, open_tab }
import ./helpers { pick, problems, shares, standings }

with test_tabs

test "a family that's exempt from the cake pays nothing for its delivery" {
  tab = open_tab("/")
  pick(tab, "Dinosaur cake", "Add a delivery charge…")
  tab.type(css("#new-delivery-amount"), "64")
  tab.click("Add the charge")
  expect shares(tab).last() == "$21.34 $0.00 $21.33 $21.33"
  expect standings(tab)[3] == "Rivera owes $13.59"
}

test "one charge is spread over several purchases" {
  tab = open_tab("/")
  tab.click("Add delivery")
  tab.type(css("#new-delivery-amount"), "39")
  tab.type(css("#new-delivery-payer"), "Park")
  tab.click("Add the charge")
  expect tab.is_visible("Tick at least one thing that it brought.")
  tab.click("Trampoline hall ($240.00)")
  tab.click("Magician ($150.00)")
  tab.click("Add the charge")
  expect shares(tab).last() == "$9.50 $9.00 $12.50 $8.00"
}

test "a delivery whose goods are all removed waits to be told what it brought" {
  tab = open_tab("/")
  pick(tab, "Party bags", "Remove")
  pick(tab, "Balloons", "Remove")
  expect problems(tab) == ["Not counted. Choose what this delivery brought, from the row's menu."]
  pick(tab, "Party shop delivery", "Choose what it brought…")
  tab.click("Magician ($150.00)")
  tab.click("Save")
  expect problems(tab) == [] and shares(tab).last() == "$1.85 $3.18 $1.86 $1.06"
}

test "a purchase can be taken out of a delivery" {
  tab = open_tab("/")
  pick(tab, "Party shop delivery", "Choose what it brought…")
  tab.click("Party bags ($47.60)")
  tab.click("Save")
  expect tab.texts(css(".line-name small")).last() == "Delivery of Balloons"
  expect shares(tab).last() == "$1.99 $1.99 $1.98 $1.99"
}
