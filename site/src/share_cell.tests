import test_tabs { css, open_tab }
import ./helpers {
  enter, notices, open_sheet, problems, shares, standings, statement_of, three, totals, with_hall,
}

with test_tabs

const untouched_hall = "$60.00 $30.00 $90.00 $60.00"

test "one row can mix a sum, a percentage, a head count and an exemption" {
  tab = open_tab("/")
  enter(tab, "Okafor's part of Trampoline hall", "$25")
  enter(tab, "Lindqvist's part of Trampoline hall", "12.5%")
  enter(tab, "Park's part of Trampoline hall", "5")
  enter(tab, "Rivera's part of Trampoline hall", "x")
  expect shares(tab)[0] == "$25.00 $30.00 $185.00 $0.00"
  expect ["Okafor", "Lindqvist", "Park", "Rivera"].map(
    name => tab.value("{name}'s part of Trampoline hall")
  ) == ["$25.00", "12.5%", "5 kids", "exempt"]
  expect standings(tab) == [
    "Okafor gets back $133.91",
    "Lindqvist gets back $46.89",
    "Park owes $184.54",
    "Rivera gets back $3.74",
  ]
}

test "an exemption can be typed in other words" {
  tab = open_sheet(with_hall(three, 90_00))
  enter(tab, "Bell's part of Hall", each("-", "no", "out", "Skip"))
  expect tab.value("Bell's part of Hall") == "exempt" and shares(tab) == ["$45.00 $0.00 $45.00"]
}

test "a head count can be typed in other words" {
  tab = open_sheet(with_hall(three, 90_00))
  enter(tab, "Bell's part of Hall", each("2 children", "2 heads"))
  expect tab.value("Bell's part of Hall") == "2 kids" and shares(tab) == ["$22.50 $45.00 $22.50"]
}

test "a head count of 0 pays nothing, and the statement says why" {
  tab = open_sheet(with_hall(three, 90_00))
  enter(tab, "Bell's part of Hall", "0")
  expect statement_of(tab, "Bell").last() == "Hall No children to count $0.00"
}

test "a row with something in every cell is split as typed, whatever a sum's symbol" {
  tab = open_sheet(with_hall(three, 90_00))
  for column, typed in ["£10", "50%", "1"] { enter(tab, "{three[column]}'s part of Hall", typed) }
  expect shares(tab) == ["$10.00 $45.00 $35.00"]
  expect tab.texts(css(".line-name small")) == ["Split as typed"]
}

test "emptying a cell goes back to the row's usual split" {
  tab = open_tab("/")
  enter(tab, "Lindqvist's part of Dinosaur cake", "")
  expect shares(tab)[2] == "$16.00 $16.00 $16.00 $16.00"
  expect tab.attribute("Lindqvist's part of Dinosaur cake", "placeholder") == "1 share"
}

test "a row that promises too much is left out of the totals until it's mended" {
  tab = open_tab("/")
  enter(tab, "Park's part of Magician", "$75")
  expect problems(tab) == [
    "Not counted. The sums and percentages come to $5.00 more than the receipt. Lower one of them.",
  ]
  expect shares(tab)[1] == "? ? ? ?"
  expect totals(tab)[0] == "Share of the party $385.54 $106.09 $43.11 $136.08 $100.26"
  enter(tab, "Park's part of Magician", "$70")
  expect problems(tab) == [] and shares(tab)[1] == "$0.00 $60.00 $70.00 $20.00"
}

test "text that makes no sense stays to be mended after Enter, and goes when the cell is left" {
  tab = open_tab("/")
  field = "Park's part of Trampoline hall"
  enter(tab, field, "lots")
  expect tab.is_focused(field) and tab.attribute(field, "aria-invalid") == "true"
  expect notices(tab).contains("“lots” wasn't entered.")
  tab.press("tab")
  expect tab.value(field) == "" and shares(tab)[0] == untouched_hall and tab.is_disabled("Undo")
}

test "leaving a cell keeps what was typed, and Escape drops it" {
  tab = open_tab("/")
  tab.type("Park's part of Trampoline hall", "x")
  tab.press("escape")
  tab.press("tab")
  expect shares(tab)[0] == untouched_hall
  tab.type("Park's part of Trampoline hall", "x")
  tab.press("tab")
  expect shares(tab)[0] == "$96.00 $48.00 $0.00 $96.00"
}

test "Enter and the arrows move within a family's column" {
  tab = open_tab("/")
  tab.press_in("Park's part of Magician", "enter")
  expect tab.is_focused("Park's part of Dinosaur cake")
  tab.press("up")
  tab.press("up")
  tab.press("up")
  expect tab.is_focused("Park's part of Trampoline hall")
}

test "Shift+Enter keeps what was typed, and moves up" {
  tab = open_tab("/")
  tab.type("Park's part of Magician", "$10")
  tab.press("shift+enter")
  expect shares(tab)[1] == "$60.00 $60.00 $10.00 $20.00"
  expect tab.is_focused("Park's part of Trampoline hall")
}

test "an edit can be undone and redone, by the buttons or from inside a cell" {
  tab = open_tab("/")
  enter(tab, "Park's part of Trampoline hall", "x")
  tab.press("ctrl+z")
  expect shares(tab)[0] == untouched_hall and tab.is_disabled("Undo")
  tab.click("Redo")
  expect tab.value("Park's part of Trampoline hall") == "exempt"
}

test "a row that leaves some of the receipt to nobody says how much" {
  tab = open_tab("/")
  enter(tab, "Okafor's part of Magician", "x")
  enter(tab, "Park's part of Magician", "x")
  expect problems(tab)[0].starts_with("Not counted. Nobody is paying for $70.00 of this.")
}

test "Fr.20 in a cell is twenty francs" {
  tab = open_sheet(with_hall(three, 150_00, edits: [:set_currency(:franc)]))
  enter(tab, "Bell's part of Hall", "Fr.20")
  expect shares(tab) == ["Fr 65.00 Fr 20.00 Fr 65.00"]
}
