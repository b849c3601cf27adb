import test_tabs { open_tab }
import ./helpers { enter, notices, shared_link, shares }

with test_tabs

fn link_to_pirates() -> Text {
  tab = open_tab("/", browser: "organizer")
  enter(tab, "Party name", "Pirates")
  enter(tab, "Park's part of Trampoline hall", "x")
  shared_link(tab)
}

test "a link opens the same sheet in another browser, and a reload keeps later edits" {
  tab = open_tab(link_to_pirates())
  expect tab.value("Party name") == "Pirates" and shares(tab)[0] == "$96.00 $48.00 $0.00 $96.00"
  enter(tab, "Party name", "Mermaids")
  tab.reload()
  expect tab.value("Party name") == "Mermaids" and not tab.is_visible("Open it")
}

test "a link asks before it replaces someone's own sheet" {
  link = link_to_pirates()
  tab = open_tab("/")
  enter(tab, "Party name", "Mermaids")
  tab.visit(link)
  tab.click("Cancel")
  expect tab.value("Party name") == "Mermaids"
  tab.visit(link)
  tab.click("Open it")
  expect tab.value("Party name") == "Pirates"
}

test "a damaged link says so, and changes nothing" {
  tab = open_tab(link_to_pirates().first_bytes(90))
  expect notices(tab).contains("That link is damaged") and tab.is_visible("Start your own")
}
