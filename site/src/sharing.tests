import test_tabs { open_tab }
import ./helpers {
  csv_lines, enter, notices, open_sheet, shared_link, shares, three, with_uncounted_cake,
}

with test_tabs

fn link_to_pirates() -> Text {
  tab = open_tab("/", browser: "organizer")
  enter(tab, "Party name", "Pirates")
  enter(tab, "Park's part of Trampoline hall", "x")
  shared_link(tab)
}

test "a link opens the same sheet in another browser, and a reload keeps later edits" {
  tab = open_tab(link_to_pirates())
  expect tab.value("Party name") == "Pirates" and shares(tab)[0] == "$96.00 $48.00 $0.00 $96.00"
  enter(tab, "Party name", "Mermaids")
  tab.reload()
  expect tab.value("Party name") == "Mermaids" and not tab.is_visible("Open it")
}

test "a link asks before it replaces someone's own sheet" {
  link = link_to_pirates()
  tab = open_tab("/")
  enter(tab, "Party name", "Mermaids")
  tab.visit(link)
  tab.click("Cancel")
  expect tab.value("Party name") == "Mermaids"
  tab.visit(link)
  tab.click("Open it")
  expect tab.value("Party name") == "Pirates"
}

test "a damaged link says so, and changes nothing" {
  tab = open_tab(link_to_pirates().first_bytes(90))
  expect notices(tab).contains("That link is damaged") and tab.is_visible("Start your own")
}

test "the spreadsheet has every share and total" {
  tab = open_tab("/")
  rows = csv_lines(tab)
  expect tab.downloads()[0].body.starts_with("\u{feff}")
  expect rows[0] == "Receipt,Note,Amount,Paid by,Okafor,Lindqvist,Park,Rivera"
  expect rows[6..] == [
    `"Unopened pack","Refund on Balloons","-6.00","Park","-1.50","-1.50","-1.50","-1.50"`,
    "Party shop delivery,Delivery of Party bags and Balloons,7.95,Park,2.39,1.32,2.38,1.86",
    "Share of the party,,535.54,,141.09,103.11,171.08,120.26",
    `"Paid to shops, less refunds",,535.54,,240.00,150.00,81.54,64.00`,
    "Repaid to other families,,0.00,,0.00,0.00,0.00,0.00",
    `"Balance","","0.00","","98.91","46.89","-89.54","-56.26"`,
  ]
}

test "the spreadsheet gives the amount of a row that isn't counted, but doesn't add it in" {
  tab = open_sheet(with_uncounted_cake(three, 90_00))
  expect csv_lines(tab)[2..4] == [
    "Cake,Not counted ($45.00),0.00,Bell,0.00,0.00,0.00",
    "Share of the party,,90.00,,30.00,30.00,30.00",
  ]
}
