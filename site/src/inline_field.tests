import test_tabs { open_tab }
import ./helpers { pick, saved_sheet }
import ./links
import ./sample

with test_tabs

test "a row that's brought back shows its own amount, and not what was being typed in it" {
  (first, second) = (open_tab("/"), open_tab("/"))
  first.type("Magician: Amount", "170")
  pick(second, "Magician", "Remove")
  second.click("Undo")
  expect first.value("Magician: Amount") == "$150.00"
}

test "what's being typed isn't entered on a sheet that takes this one's place" {
  var pirates = sample.party
  pirates.receipts[1].name = "Ship"
  tab = open_tab("/")
  tab.type("Magician: Amount", "170")
  tab.visit("/#{links.prefix}{links.pack(pirates)}")
  tab.click("Party name")
  expect saved_sheet(tab) == pirates
}
