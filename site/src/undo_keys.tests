import test_tabs { BrowserTab, css, open_tab, role }
import ./helpers { add_family, add_receipt, enter, notices, pick, saved_sheet, shares }
import ./sheet { Sheet }

with test_tabs

const cake_cell = "Park's part of Dinosaur cake"
const cake_with_quarter = "$24.00 $0.00 $16.00 $24.00"
const new_receipt = "#new-receipt-name"

fn with_quarter_of_cake() -> BrowserTab {
  tab = open_tab("/")
  enter(tab, cake_cell, "25%")
  tab
}

fn click_on_nothing(tab: BrowserTab) { tab.click(css("h1")) }

test "Ctrl+Z takes a new receipt away before an earlier edit, and both can be brought back" {
  tab = with_quarter_of_cake()
  add_receipt(tab, "Pizza", "30", "Park")
  tab.press("ctrl+z")
  expect shares(tab).size == 7 and shares(tab)[2] == cake_with_quarter
  for _ in 0..2 {
    tab.press("ctrl+z")
    expect shares(tab).size == 7 and shares(tab)[2] == "$21.34 $0.00 $21.33 $21.33"
  }

  tab.press("ctrl+shift+z")
  expect shares(tab).size == 7 and shares(tab)[2] == cake_with_quarter
  tab.press("ctrl+shift+z")
  click_on_nothing(tab)
  tab.reload()
  expect tab.value(cake_cell) == "25%" and tab.value("Pizza: Amount") == "$30.00"
}

test "Ctrl+Z in a form's typing, or in the form for a payment, leaves an earlier edit" {
  tab = with_quarter_of_cake()
  tab.type(css(new_receipt), "Piz")
  tab.press("ctrl+z")
  click_on_nothing(tab)
  expect tab.value(css(new_receipt)) == ""
  expect tab.value(cake_cell) == "25%" and shares(tab)[2] == cake_with_quarter

  tab.click("Record a payment")
  for _ in 0..5 { tab.press_in("How much", "ctrl+z") }
  tab.click("Cancel")
  expect tab.value(cake_cell) == "25%" and shares(tab)[2] == cake_with_quarter
}

// Types an edit in each kind of field, and returns the sheet as it was first and after each one.
fn make_edits(tab: BrowserTab) -> List<Sheet> {
  var versions: List<Sheet> = [saved_sheet(tab)]
  enter(tab, cake_cell, "25%")
  versions.push(saved_sheet(tab))
  tab.click("Families")
  add_family(tab, "Ames", "2")
  tab.click("Done")
  versions.push(saved_sheet(tab))
  enter(tab, "Magician: Amount", "170")
  versions.push(saved_sheet(tab))
  add_receipt(tab, "Pizza", "30", "Park")
  versions.push(saved_sheet(tab))
  versions
}

// Each of these is a button to press first, if there is one, and then what gets the focus.
const text_fields: List<(Text, Text)> = [
  ("", "Party name"),
  ("", "Magician: Name"),
  ("", "Balloons: Amount"),
  ("", "Rivera's part of Magician"),
  ("", "New receipt"),
  ("", "Amount"),
  ("Families", "Park: Name"),
  ("Families", "Park: Children"),
  ("Families", "New family"),
  ("Families", "Children"),
]

const other_controls: List<(Text, Text)> = [
  ("", "Magician: Paid by"),
  ("", "Paid by"),
  ("", "Add receipt"),
  ("", "Magician: More"),
  ("Families", "Done"),
]

const form_fields: List<(Text, Text)> = [
  ("Record a payment", "How much"),
  ("Record a payment", "Note (optional)"),
  ("Add refund", "Description"),
  ("Add delivery", "Amount"),
]

fn reach(tab: BrowserTab, place: (Text, Text)) -> Text {
  (button, label) = place
  if not button.is_empty() { tab.click(button) }
  target = if label == "New receipt" { css(new_receipt) } else { label }
  tab.focus(target)
  target
}

fn leave(tab: BrowserTab) {
  if tab.is_visible(role(:dialog)) { tab.press("escape") } else { click_on_nothing(tab) }
}

test "wherever nothing is being typed, the keys go through the edits in order, one at a time" {
  set_time_limit(120s)
  tab = open_tab("/")
  versions = make_edits(tab)
  for place in each(text_fields[..5], text_fields[5..], other_controls[..]) {
    _ = reach(tab, place)
    for at in [3, 2, 1, 0, 0] {
      tab.press("ctrl+z")
      expect saved_sheet(tab) == versions[at]
    }

    for at in [1, 2, 3, 4, 4] {
      tab.press(if at % 2 == 0 { "ctrl+y" } else { "ctrl+shift+z" })
      expect saved_sheet(tab) == versions[at]
    }

    leave(tab)
    expect saved_sheet(tab) == versions[4] and notices(tab) == ""
  }
}

test "in any field, the keys take back its unfinished typing and bring it back, and nothing else" {
  set_time_limit(120s)
  tab = with_quarter_of_cake()
  sheet = saved_sheet(tab)
  for place in each(text_fields, form_fields) {
    field = reach(tab, place)
    untouched = tab.screen()
    tab.type(field, "77")
    typed = tab.screen()
    for (key, shown) in [
      ("ctrl+y", typed),
      ("ctrl+z", untouched),
      ("ctrl+y", typed),
      ("ctrl+z", untouched),
    ] {
      tab.press(key)
      expect tab.screen() == shown and tab.is_focused(field) and saved_sheet(tab) == sheet
    }

    leave(tab)
  }

  expect saved_sheet(tab) == sheet
}

test "the keys leave another field's typing, even if that's newer" {
  tab = with_quarter_of_cake()
  tab.type(css(new_receipt), "Pizza")
  tab.type("Amount", "30")
  tab.press_in(css(new_receipt), "ctrl+z")
  expect tab.value(css(new_receipt)) == "" and tab.value("Amount") == "30"
}

test "typing goes on from where it was, after it's taken back or brought back" {
  tab = open_tab("/")
  tab.type("Magician: Amount", "9")
  for key in ["ctrl+z", "1", "7", "ctrl+z", "ctrl+y", "0", "enter"] { tab.press(key) }
  expect tab.value("Magician: Amount") == "$170.00"
}

test "while a form is open, the keys change nothing behind it" {
  set_time_limit(120s)
  tab = open_tab("/")
  for cell in ["25%", "x"] { enter(tab, cake_cell, cell) }
  tab.click("Undo")
  tab.type(css(new_receipt), "Piz")
  (behind, sheet) = (tab.screen(), saved_sheet(tab))
  form = each("Record a payment", "Add refund", "Add delivery", "Choose what it brought…")
  if form.ends_with("…") { pick(tab, "Party shop delivery", form) } else { tab.click(form) }
  for _ in 0..7 {
    for key in ["ctrl+shift+z", "ctrl+z"] {
      tab.press(key)
      expect saved_sheet(tab) == sheet
    }

    tab.press("tab")
  }

  tab.click("Cancel")
  expect tab.screen() == behind and saved_sheet(tab) == sheet
}
