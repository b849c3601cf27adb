import json
import test_tabs { open_tab }
import ./changes { Change }
import ./helpers {
  add_family, add_receipt, enter, link_to, open_stored, pick_for_sheet, repayments, saved_sheet,
  seven, shares,
}

with test_tabs

test "a party goes from a blank sheet to its repayments" {
  tab = open_tab("/")
  tab.click("Start your own")
  add_family(tab, "Ames", "2")
  add_family(tab, "Bell", "1")
  add_family(tab, "Cruz", "1")
  tab.click("Done")
  expect tab.is_visible("No receipts yet. Add the first one below.")
  add_receipt(tab, "Hall", "100", "Ames")
  add_receipt(tab, "Cake", "20", "Bell")
  enter(tab, "Cruz's part of Cake", "x")
  expect shares(tab) == ["$33.34 $33.33 $33.33", "$10.00 $10.00 $0.00"]
  expect repayments(tab) == ["Bell pays Ames $23.33", "Cruz pays Ames $33.33"]
  expect not tab.is_visible("Start your own")
}

test "a sheet with no families says how to begin" {
  tab = open_tab("/")
  tab.click("Start your own")
  tab.press("escape")
  expect tab.is_disabled("Add refund") and tab.is_disabled("Add delivery")
  tab.click("Add the families")
  expect tab.is_focused("New family")
}

test "work isn't replaced without asking, and even then Undo brings it back" {
  tab = open_tab("/")
  enter(tab, "Party name", "Pirates")
  pick_for_sheet(tab, "New sheet")
  tab.click("Cancel")
  expect tab.value("Party name") == "Pirates"
  pick_for_sheet(tab, "Example party")
  tab.click("Show the example")
  expect tab.value("Party name") == "Four friends turn seven"
  tab.click("Undo")
  expect tab.value("Party name") == "Pirates"
}

test "a party that so far only has a name isn't replaced without asking" {
  tab = open_tab("/")
  tab.click("Start your own")
  tab.press("escape")
  enter(tab, "Party name", "Pirates")
  pick_for_sheet(tab, "Example party")
  expect tab.value("Party name") == "Pirates" and tab.is_visible("Show the example")
}

test "however little has been typed, and whatever would replace it, the page asks first" {
  set_time_limit(120s)
  (start, change) = each(
    (Sheet {}, Change.set_title("Pirates")),
    (Sheet {}, Change.add_family("Ames", 1)),
    (sample.party, Change.set_children(1, 5)),
  )
  work = changes.apply(start, change)
  tab = open_stored(json.encode(work))
  match each("New sheet", "Example party", "a link") {
    "a link" => tab.visit(link_to(Sheet { title: "Robots" }))
    item => pick_for_sheet(tab, item)
  }

  expect saved_sheet(tab) == work and tab.is_visible("Cancel")
}
