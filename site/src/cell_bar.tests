import test_tabs { css, open_tab }
import ./helpers { enter, shares }

with test_tabs

const cell = "Park's part of Magician"

test "the bar explains the current cell, and says how typing will be read" {
  tab = open_tab("/")
  tab.click(cell)
  expect tab.texts(css(".reading")) == ["1 of 2 shares in the $70.00 left"]
  tab.type(cell, "20")
  expect tab.texts(css(".reading")) == ["20 children. For money, type $20"]
  tab.type(cell, "120%")
  expect tab.texts(css(".reading"))
    == ["A percentage goes from 0% to 100%, with up to two decimals."]
}

test "each button gives the cell its kind, starting from the present share" {
  tab = open_tab("/")
  tab.click(cell)
  for (button, text) in [
    ("Fixed", "$35.00"), ("Percent", "23.33%"), ("Kids", "3 kids"), ("Exempt", "exempt"),
    ("Usual", ""),
  ] {
    tab.click(button)
    expect tab.value(cell) == text and tab.texts(css("[aria-pressed=true]")) == [button]
  }
}

test "after a button, typing replaces just the number" {
  tab = open_tab("/")
  tab.type(cell, "half typ")
  tab.click("Percent")
  for key in ["1", "0", "enter"] { tab.press(key) }
  expect tab.value(cell) == "10%" and shares(tab)[1] == "$55.00 $60.00 $15.00 $20.00"
}

test "closing the bar brings back the legend" {
  tab = open_tab("/")
  tab.click(cell)
  expect not tab.is_visible("In any cell, type")
  tab.click("Close the cell's bar")
  expect tab.is_visible("In any cell, type")
}

test "the bar doesn't pass a fraction of a cent off as exact" {
  tab = open_tab("/")
  tab.type("Okafor's part of Balloons", "50%")
  tab.click("Park's part of Balloons")
  expect tab.texts(css(".reading"))[0].starts_with("1 of 3 shares in just over $15.99 left")
}

test "a refund's cell names its rule, and the bar explains the part but offers no kinds" {
  tab = open_tab("/")
  tab.click(cell)
  expect tab.is_visible("Exempt")
  tab.click("Park's part of Unopened pack: −$1.50")
  expect tab.texts(css(".refund .cell small")) == List.filled(4, "as first split")
  expect tab.texts(css(".reading")) == ["1/4 of $6.00, as the receipt was split"]
  expect not tab.is_visible("Exempt")

  enter(tab, "Unopened pack: Amount", "6.01")
  tab.focus("Okafor's part of Unopened pack: −$1.51")
  expect tab.texts(css(".refund .cell small")) == List.filled(4, "by what's left")
  expect tab.texts(css(".reading"))
    == ["Had $8.00 of the $31.99 left in the receipt, plus a spare cent"]
}
