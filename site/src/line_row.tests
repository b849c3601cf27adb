import test_tabs { css, open_tab }
import ./helpers { enter, notices, pick, problems, shares, standings }

with test_tabs

test "a receipt's name, amount and payer are edited in place" {
  tab = open_tab("/")
  enter(tab, "Trampoline hall: Name", "Ice rink")
  expect tab.is_focused("Magician: Name")
  enter(tab, "Ice rink: Amount", "1,000")
  tab.type("Ice rink: Paid by", "Park")
  expect tab.value("Ice rink: Amount") == "$1,000.00"
    and shares(tab)[0] == "$250.00 $125.00 $375.00 $250.00"
  expect standings(tab)[0..3]
    == ["Okafor owes $331.09", "Lindqvist owes $48.11", "Park gets back $625.46"]
}

test "an empty name or a bad amount is turned down" {
  tab = open_tab("/")
  enter(tab, "Magician: Name", " ")
  enter(tab, "Magician: Amount", "-5")
  tab.press("escape")
  expect tab.value("Magician: Name") == "Magician" and tab.value("Magician: Amount") == "$150.00"
  expect notices(tab).contains("That needs a name.") and tab.is_disabled("Undo")
}

test "a receipt that's lowered below its refund leaves the refund out" {
  tab = open_tab("/")
  enter(tab, "Balloons: Amount", "5")
  expect problems(tab) == ["Not counted. Only $5.00 of the receipt is left to refund."]
}

test "however long its goods' names are, a delivery shows that it's split equally" {
  set_time_limit(120s)
  tab = open_tab("/")
  enter(tab, "Balloons: Name", "Balloons and streamers ".repeat(10))
  pick(tab, "Party shop delivery", "Split equally")
  for width in [340, 1280] {
    tab.resize(width, 800)
    ending = tab.bounding_box(css(".line-name small > span", text: "split equally"))
    whole = tab.bounding_box(css(".line-name small:has(> span)"))
    expect ending.width > 50 and ending.x + ending.width <= whole.x + whole.width
    expect whole.height < 3 * ending.height and not tab.overflows_horizontally(css("html"))
  }
}
