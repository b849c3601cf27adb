import test_tabs { css, open_tab }
import ./helpers { add_family, enter }

with test_tabs

test "the page fits a phone, a tablet and a laptop, with long names and a problem" {
  set_time_limit(120s)
  tab = open_tab("/")
  tab.click("Families")
  add_family(tab, "The Featherstonehaugh-Cholmondeleys", "2")
  tab.click("Done")
  enter(tab, "Park's part of Magician", "90%")
  for width in [340, 700, 1280] {
    tab.resize(width, 800)
    expect not tab.overflows_horizontally(css("html"))
  }

  tab.resize(340, 800)
  expect not tab.overflows_horizontally(css(".sheet-grid"))
}

test "clicking and typing at random never breaks the page" {
  set_time_limit(120s)
  open_tab("/").run_random_steps(80)
}
