import test_tabs { css, open_tab }
import ./helpers { add_receipt, shares, standings }

with test_tabs

test "a new receipt is split, credited to its payer, and leaves the form ready for the next" {
  tab = open_tab("/")
  tab.type("Split", "By children")
  add_receipt(tab, "Pizza", "80", "Rivera")
  expect shares(tab).last() == "$20.00 $10.00 $30.00 $20.00"
  expect standings(tab)[3] == "Rivera gets back $3.74"
  expect tab.is_focused(css("#new-receipt-name")) and tab.value("Amount") == ""
  tab.press("enter")
  expect shares(tab).size == 8
}

test "a half filled form says what's missing, and keeps the rest" {
  tab = open_tab("/")
  tab.click("Add receipt")
  expect tab.is_visible("Say what it was for.")
  tab.type(css("#new-receipt-name"), "Pizza")
  tab.type("Amount", "0")
  tab.press("enter")
  expect tab.has_text(css(".receipt-form"), "An amount looks like 12.50")
    and tab.is_focused("Amount")
  tab.type("Amount", "8")
  tab.press("enter")
  expect tab.is_visible("Choose a family.") and shares(tab).size == 7
}

test "the spare cent moves to the next family with each receipt" {
  tab = open_tab("/")
  for name in ["Cups", "Hats", "Straws", "Candles"] { add_receipt(tab, name, "4.01", "Park") }
  expect shares(tab)[7..] == [
    "$1.00 $1.01 $1.00 $1.00",
    "$1.00 $1.00 $1.01 $1.00",
    "$1.00 $1.00 $1.00 $1.01",
    "$1.01 $1.00 $1.00 $1.00",
  ]
  cups = ".line:has([aria-label='Cups: Name'])"
  expect tab.count(css("{cups} .spare-cent")) == 1
  expect tab.count(css("{cups} [data-label=Lindqvist] .spare-cent")) == 1
}
