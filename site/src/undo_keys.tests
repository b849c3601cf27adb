import test_tabs { BrowserTab, css, open_tab }
import ./helpers { add_receipt, enter, shares }

with test_tabs

const cake_cell = "Park's part of Dinosaur cake"
const cake_with_quarter = "$24.00 $0.00 $16.00 $24.00"
const new_receipt = "#new-receipt-name"

fn with_quarter_of_cake() -> BrowserTab {
  tab = open_tab("/")
  enter(tab, cake_cell, "25%")
  tab
}

fn click_on_nothing(tab: BrowserTab) { tab.click(css("h1")) }

test "Ctrl+Z takes a new receipt away before an earlier edit, and both can be brought back" {
  tab = with_quarter_of_cake()
  add_receipt(tab, "Pizza", "30", "Park")
  tab.press("ctrl+z")
  expect shares(tab).size == 7 and shares(tab)[2] == cake_with_quarter
  for _ in 0..2 {
    tab.press("ctrl+z")
    expect shares(tab).size == 7 and shares(tab)[2] == "$21.34 $0.00 $21.33 $21.33"
  }

  tab.press("ctrl+shift+z")
  expect shares(tab).size == 7 and shares(tab)[2] == cake_with_quarter
  tab.press("ctrl+shift+z")
  click_on_nothing(tab)
  tab.reload()
  expect tab.value(cake_cell) == "25%" and tab.value("Pizza: Amount") == "$30.00"
}

test "Ctrl+Z in a form's typing, or in the form for a payment, leaves an earlier edit" {
  tab = with_quarter_of_cake()
  tab.type(css(new_receipt), "Piz")
  tab.press("ctrl+z")
  click_on_nothing(tab)
  expect tab.value(css(new_receipt)) == ""
  expect tab.value(cake_cell) == "25%" and shares(tab)[2] == cake_with_quarter

  tab.click("Record a payment")
  for _ in 0..5 { tab.press_in("How much", "ctrl+z") }
  tab.click("Cancel")
  expect tab.value(cake_cell) == "25%" and shares(tab)[2] == cake_with_quarter
}
