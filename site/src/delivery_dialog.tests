import test_tabs { BrowserTab, css, open_tab, role }
import ./helpers {
  add_receipt, open_sheet, open_touch_screen, pick, problems, shares, sheet_of, standings,
  statement_of, three, with_van,
}

with test_tabs

test "a family that's exempt from the cake pays nothing for its delivery" {
  tab = open_tab("/")
  pick(tab, "Dinosaur cake", "Add a delivery charge…")
  tab.type(css("#new-delivery-amount"), "64")
  tab.click("Add the charge")
  expect shares(tab).last() == "$21.34 $0.00 $21.33 $21.33"
  expect standings(tab)[3] == "Rivera owes $13.59"
}

test "one charge is spread over several purchases" {
  tab = open_tab("/")
  tab.click("Add delivery")
  tab.type(css("#new-delivery-amount"), "39")
  tab.type(css("#new-delivery-payer"), "Park")
  tab.click("Add the charge")
  expect tab.is_visible("Tick at least one thing that it brought.")
  tab.click("Trampoline hall ($240.00)")
  tab.click("Magician ($150.00)")
  tab.click("Add the charge")
  expect shares(tab).last() == "$9.50 $9.00 $12.50 $8.00"
}

test "a delivery whose goods are all removed waits to be told what it brought" {
  tab = open_tab("/")
  pick(tab, "Party bags", "Remove")
  pick(tab, "Balloons", "Remove")
  expect problems(tab) == ["Not counted. Choose what this delivery brought, from the row's menu."]
  pick(tab, "Party shop delivery", "Choose what it brought…")
  tab.click("Magician ($150.00)")
  tab.click("Save")
  expect problems(tab) == [] and shares(tab).last() == "$1.85 $3.18 $1.86 $1.06"
}

test "a purchase can be taken out of a delivery" {
  tab = open_tab("/")
  pick(tab, "Party shop delivery", "Choose what it brought…")
  tab.click("Party bags ($47.60)")
  tab.click("Save")
  expect tab.texts(css(".line-name small")).last() == "Delivery of Balloons"
  expect shares(tab).last() == "$1.99 $1.99 $1.98 $1.99"
}

fn fill_delivery(tab: BrowserTab, goods: Str, name: Str, amount: Str) {
  pick(tab, goods, "Add a delivery charge…")
  tab.type("Description", name)
  tab.type(css("#new-delivery-amount"), amount)
}

test "a delivery that's added split equally takes its turn with the spare cents" {
  tab = open_sheet(sheet_of(three, [:add_purchase("Cake", 10_00, 1, :equal)]))
  fill_delivery(tab, "Cake", "Van", "10")
  tab.click(role(:radio, "Split equally"))
  tab.click("Add the charge")
  add_receipt(tab, "Hall", "10", "Ames")
  expect shares(tab) == ["$3.34 $3.33 $3.33", "$3.33 $3.34 $3.33", "$3.33 $3.33 $3.34"]
  expect statement_of(tab, "Bell").has("Van 1 of 3 shares in $10.00, plus a spare cent −$3.34")
  pick(tab, "Van", "Split by goods")
  expect shares(tab)[1..] == ["$3.34 $3.33 $3.33", "$3.33 $3.34 $3.33"]
}

test "a new delivery is split by goods, however another of the same goods is" {
  tab = open_sheet(with_van(:equal))
  fill_delivery(tab, "Cake", "Bike", "6")
  expect tab.is_checked(role(:radio, "Split by goods"))
  tab.click("Add the charge")
  expect shares(tab)[1..] == ["$3.00 $3.00 $3.00", "$4.00 $1.00 $1.00"]
}

test "the form's choice can be made by keyboard, isn't remembered, and is undone with its row" {
  tab = open_sheet(with_van(:by_goods))
  fill_delivery(tab, "Cake", "Bike", "6")
  for key in ["tab", "tab", "down", "enter"] { tab.press(key) }
  expect shares(tab)[1..] == ["$6.00 $1.50 $1.50", "$2.00 $2.00 $2.00"]
  tab.click("Undo")
  expect shares(tab).size == 2
  tab.click("Add delivery")
  expect tab.is_checked(role(:radio, "Split by goods"))
}

test "the choice can be made by touch on a phone, in the form and in the menu" {
  set_time_limit(120s)
  tab = open_touch_screen(340, 640)
  fill_delivery(tab, "Magician", "Van", "15")
  expect not tab.overflows_horizontally(css(".form-dialog"))
  tab.tap(role(:radio, "Split equally"))
  tab.tap("Add the charge")
  expect shares(tab).last() == "$3.75 $3.75 $3.75 $3.75"
  tab.tap("Van: More")
  tab.tap(css("[role=menuitemradio]", text: "Split by goods"))
  expect shares(tab).last() == "$3.50 $6.00 $3.50 $2.00"
}
