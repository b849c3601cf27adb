import test_tabs { open_tab }
import ./helpers { link_to, notices, pick, save_from_elsewhere, saved_sheet }
import ./sample
import ./sheet { Sheet }

with test_tabs

test "a row that's brought back shows its own amount, and not what was being typed in it" {
  (first, second) = (open_tab("/"), open_tab("/"))
  first.type("Magician: Amount", "170")
  pick(second, "Magician", "Remove")
  second.click("Undo")
  expect first.value("Magician: Amount") == "$150.00"
}

test "what's being typed isn't entered on a sheet that takes this one's place" {
  var pirates = sample.party
  pirates.receipts[1].name = "Ship"
  tab = open_tab("/")
  tab.type("Magician: Amount", "170")
  tab.visit(link_to(pirates))
  tab.click("Party name")
  expect saved_sheet(tab) == pirates and notices(tab).contains("“170” wasn't entered.")
}

// It has the example's ids and figures, under other names.
fn another_party() -> Sheet {
  var other = Sheet { ..sample.party, title: "Pirates" }
  for edit family in other.families { family.name = "Captain {family.name}" }
  for edit receipt in other.receipts {
    receipt.name = "Pirate {receipt.name}"
    for edit refund in receipt.refunds { refund.name = "Pirate {refund.name}" }
  }

  other
}

test "in any field, typing goes with the sheet that it was meant for" {
  set_time_limit(120s)
  field = each(
    "Party name",
    "Magician: Name",
    "Unopened pack: Amount",
    "Park's part of Magician",
    "Park: Name",
    "Park: Children",
  )
  arrivals: List<Sheet> = each([another_party()], [Sheet {}, sample.party])
  tab = open_tab("/")
  if field.starts_with("Park:") { tab.click("Families") }
  tab.type(field, "77")
  expect tab.screen().contains(`"77"`)
  for arrival in arrivals { save_from_elsewhere(tab, arrival) }
  expect not tab.screen().contains(`"77"`)
  tab.press("enter")
  expect saved_sheet(tab) == arrivals.last()
}
