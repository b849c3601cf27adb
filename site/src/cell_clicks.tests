import test_tabs { BrowserTab, css, open_blank_tab, open_tab }
import ./helpers { shares }

with test_tabs

fn cell_of(field: Str) -> Text { `td:has([aria-label="` + field + `"])` }

fn figure_of(field: Str) -> Text { css("{cell_of(field)} .resolved") }

// A figure is at the right of its box.
fn point_at_digits(tab: BrowserTab, target: Str) {
  box = tab.bounding_box(target)
  tab.point_at(target, box.width - 20.0, box.height / 2.0)
}

fn exempt(tab: BrowserTab) {
  for key in ["x", "enter"] { tab.press(key) }
}

fn open_phone() -> BrowserTab {
  tab = open_blank_tab()
  tab.add_touch_screen()
  tab.resize(390, 800)
  tab.visit("/")
  tab
}

test "typing after a double click on a cell's figure goes into that cell" {
  tab = open_tab("/")
  tab.resize(1366, 800)
  figure = figure_of("Park's part of Magician")
  point_at_digits(tab, figure)
  tab.double_click(figure)
  exempt(tab)
  expect shares(tab)[1] == "$70.00 $60.00 $0.00 $20.00"
}

test "typing after a double tap on a cell's figure goes into that cell" {
  tab = open_phone()
  figure = figure_of("Park's part of Magician")
  box = tab.bounding_box(figure)
  for _ in 0..2 {
    tab.finger_down(figure, box.width - 20.0, box.height / 2.0)
    tab.finger_up()
  }

  exempt(tab)
  expect shares(tab)[1] == "$70.00 $60.00 $0.00 $20.00"
}

test "typing after a double click goes into that cell, though the first click scrolls the page" {
  tab = open_tab("/")
  tab.resize(1366, each(540, 550, 570))
  point_at_digits(tab, "Park's part of Party bags")
  tab.double_click("Park's part of Party bags")
  exempt(tab)
  expect shares(tab)[3] == "$23.80 $7.94 $0.00 $15.86"
    and tab.value("Park's part of Balloons") == ""
}
