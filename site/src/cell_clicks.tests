import test_tabs { BrowserTab, css, open_tab }
import ./changes { Change }
import ./helpers { open_touch_screen, saved_sheet, shares }
import ./sample

with test_tabs

fn cell_of(field: Str) -> Text { `td:has([aria-label="` + field + `"])` }

fn figure_of(field: Str) -> Text { css("{cell_of(field)} .resolved") }

// A figure is at the right of its box.
fn point_at_digits(tab: BrowserTab, target: Str) {
  box = tab.bounding_box(target)
  tab.point_at(target, box.width - 20.0, box.height / 2.0)
}

fn exempt(tab: BrowserTab) {
  for key in ["x", "enter"] { tab.press(key) }
}

test "typing after a double click on a cell's figure goes into that cell" {
  tab = open_tab("/")
  tab.resize(1366, 800)
  figure = figure_of("Park's part of Magician")
  point_at_digits(tab, figure)
  tab.double_click(figure)
  exempt(tab)
  expect shares(tab)[1] == "$70.00 $60.00 $0.00 $20.00"
}

test "typing after a double tap on a cell's figure goes into that cell" {
  tab = open_touch_screen(390, 800)
  figure = figure_of("Park's part of Magician")
  box = tab.bounding_box(figure)
  for _ in 0..2 {
    tab.finger_down(figure, box.width - 20.0, box.height / 2.0)
    tab.finger_up()
  }

  exempt(tab)
  expect shares(tab)[1] == "$70.00 $60.00 $0.00 $20.00"
}

test "typing after a double click goes into that cell, though the first click scrolls the page" {
  tab = open_tab("/")
  tab.resize(1366, each(540, 550, 570))
  point_at_digits(tab, "Park's part of Party bags")
  tab.double_click("Park's part of Party bags")
  exempt(tab)
  expect shares(tab)[3] == "$23.80 $7.94 $0.00 $15.86"
    and tab.value("Park's part of Balloons") == ""
}

// `across` and `down` are fractions of the target's size.
fn click_at(tab: BrowserTab, target: Str, across: F64, down: F64, is_double: Bool) {
  box = tab.bounding_box(target)
  tab.point_at(target, box.width * across, box.height * down)
  if is_double { return tab.double_click(target) }
  tab.pointer_down()
  tab.pointer_up()
}

// Types `x` or a number, expects it to have made just this change to the example, and undoes that.
fn expect_typing(tab: BrowserTab, key: Str, change: Change) {
  for pressed in [key, "enter"] { tab.press(pressed) }
  expect saved_sheet(tab) == changes.apply(sample.party, change)
  tab.press("ctrl+z")
}

test "one click or two, anywhere on a cell, has typing replace what that cell holds" {
  set_time_limit(120s)
  tab = open_tab("/")
  tab.resize(each(1366, 360), 1400)
  is_double = each(false, true)
  for (across, down) in [(0.02, 0.5), (0.25, 0.5), (0.85, 0.3), (0.85, 0.7), (0.5, 0.97)] {
    click_at(tab, css(cell_of("Okafor's part of Party bags")), across, down, is_double)
    expect_typing(tab, "x", :set_cell(8, 1, some(:exempt)))
  }

  for across in [0.1, 0.8] {
    click_at(tab, "Magician: Amount", across, 0.5, is_double)
    expect_typing(tab, "9", :edit_line(6, :amount(9_00)))
    click_at(tab, "Party bags: Name", across, 0.5, is_double)
    expect_typing(tab, "x", :edit_line(8, :name("x")))
  }
}

test "a double click stays with its cell, whatever the first click moves under the pointer" {
  set_time_limit(120s)
  (width, row) = (each(1366, 360), each("Party bags", "Unopened pack: −$1.50"))
  field = "Park's part of {row}"
  for room_below in [1, 30, 60, 90] {
    tab = open_tab("/")
    tab.resize(width, 2400)
    box = tab.bounding_box(css(cell_of(field)))
    tab.resize(width, (box.y + box.height).to_int_clamped(0, 2400) + room_below)
    click_at(tab, css(cell_of(field)), 0.8, 0.5, true)
    expect tab.is_focused(field) and saved_sheet(tab) == sample.party
    tab.close()
  }
}

test "a click stays with its cell, though the entry that it ends adds a line above it" {
  tab = open_tab("/")
  tab.type("Okafor's part of Magician", "$200")
  click_at(
    tab,
    css(cell_of("Park's part of Dinosaur cake")),
    0.8,
    each(0.3, 0.7),
    each(false, true),
  )
  exempt(tab)
  expect shares(tab)[1..3] == ["? ? ? ?", "$32.00 $0.00 $0.00 $32.00"]
}

test "a click on the figure of the cell that's being typed in keeps that, and begins again" {
  tab = open_tab("/")
  tab.type("Park's part of Magician", "$10")
  tab.click(figure_of("Park's part of Magician"))
  expect shares(tab)[1] == "$60.00 $60.00 $10.00 $20.00"
  exempt(tab)
  expect shares(tab)[1] == "$70.00 $60.00 $0.00 $20.00"
}

test "a later click in a cell's field places the caret, and a double click selects it all" {
  tab = open_tab("/")
  field = "Lindqvist's part of Magician"
  tab.click(field)
  click_at(tab, field, 0.1, 0.5, false)
  tab.press("1")
  expect tab.value(field) == "140%"
  click_at(tab, field, 0.9, 0.5, true)
  tab.press("x")
  expect tab.value(field) == "x"
}
