import test_tabs { css, open_tab }
import ./helpers { add_family, enter, notices, pick, saved_sheet, shares }
import ./sample

with test_tabs

test "a new family takes the usual share of every receipt" {
  tab = open_tab("/")
  tab.click("Families")
  add_family(tab, "Adler", "4")
  tab.click("Done")
  expect shares(tab)[0] == "$40.00 $20.00 $60.00 $40.00 $80.00"
  expect shares(tab)[2] == "$16.00 $0.00 $16.00 $16.00 $16.00"
}

test "Done adds a family that was typed but not added, unless there's a mistake in it" {
  tab = open_tab("/")
  tab.click("Families")
  tab.type("New family", "park")
  tab.click("Done")
  expect notices(tab).contains("Another family already has that name.")
  add_family(tab, "Adler", "lots")
  expect tab.is_visible("The number of children goes from 0 to 99.")
  tab.type("Children", "0")
  tab.click("Done")
  expect tab.texts(css(".family-heading b")) == ["Okafor", "Lindqvist", "Park", "Rivera", "Adler"]
}

test "a family can be renamed, and its children changed" {
  tab = open_tab("/")
  tab.click("Families")
  tab.type("Park: Children", "1")
  tab.type("Park: Name", "Kim")
  tab.click("Done")
  expect tab.texts(css(".family-heading b, .family-heading small"))[4..6] == ["Kim", "1 kid"]
  expect shares(tab)[0] == "$80.00 $40.00 $40.00 $80.00"
}

test "a family keeps its number of children if what's typed there isn't one" {
  tab = open_tab("/")
  tab.click("Families")
  enter(tab, "Park: Children", each("100", "lots", ""))
  expect tab.attribute("Park: Children", "aria-invalid") == "true"
  expect notices(tab).contains("wasn't entered. The number of children goes from 0 to 99.")
  tab.press("tab")
  expect tab.value("Park: Children") == "3" and saved_sheet(tab) == sample.party
}

test "a family can only be removed once it has paid for nothing" {
  tab = open_tab("/")
  tab.click("Rivera's part of Magician")
  tab.click("Families")
  tab.click("Remove Rivera")
  expect notices(tab).contains("This family has paid or received money.")
  tab.click("Done")
  pick(tab, "Dinosaur cake", "Remove")
  tab.click("Families")
  tab.click("Remove Rivera")
  tab.click("Done")
  expect shares(tab)[..2] == ["$80.00 $40.00 $120.00", "$45.00 $60.00 $45.00"]
}
