import test_tabs { css, role }
import ./helpers { also_on_record, open_sheet, payment, saved_sheet, seven, three, with_hall }

with test_tabs

test "a double click removes one line, even if the next is just like it" {
  twin = payment(2, 1, 5_00)
  tab = open_sheet(with_hall(three, 90_00, edits: [twin, twin, twin, payment(3, 1, 1_00)]))
  tab.double_click(css(".dealings li:nth-child({each(1..=3)}) button"))
  expect also_on_record(tab)
    == ["Bell paid Ames $5.00", "Bell paid Ames $5.00", "Cruz paid Ames $1.00"]
}

test "the line that's removed is the one that was chosen, and the focus stays in the panel" {
  twin = payment(2, 1, 5_00)
  tab = open_sheet(with_hall(three, 90_00, edits: [twin, payment(3, 1, 1_00), twin]))
  tab.press_in(css(".dealings li:nth-child(3) button"), "enter")
  expect also_on_record(tab) == ["Bell paid Ames $5.00", "Cruz paid Ames $1.00"]
  expect tab.is_visible("Also on record") and tab.is_focused(css(".dealings ol"))
  for line in also_on_record(tab) { tab.press_in("Remove {line}", "enter") }
  expect not tab.is_visible("Also on record") and tab.is_focused(css(".settle"))
}

test "the group chat's text has the open repayments, the ticked ones, and then the rest" {
  tab = open_sheet(with_hall(three, 90_00, edits: [payment(2, 1, 20_00, note: "Deposit")]))
  tab.click("Bell pays Ames $10.00")
  tab.click("Copy for the group chat")
  expect (tab.copied() else "").ends_with(
    "\n\n• Cruz pays Ames $30.00\n• Bell pays Ames $10.00 (done)\n• Bell paid Ames $20.00 (Deposit)"
  )
}

test "a double click on Let off records one thing, whatever was under the menu" {
  tab = open_sheet(with_hall(seven, 210_00))
  tab.resize(390, 800)
  tab.click("Bell pays Ames $30.00: More")
  item = role(:menuitem, "Let off")
  expect tab.bounding_boxes(css(".settle label")).any(box => box.overlaps(tab.bounding_box(item)))
  tab.double_click(item)
  expect also_on_record(tab) == ["Ames let Bell off $30.00"] and saved_sheet(tab).repaid == []
}

test "every repayment can be let off by keyboard, and the focus stays in the panel" {
  tab = open_sheet(with_hall(three, 90_00))
  for family in ["Bell", "Cruz"] {
    tab.focus("{family} pays Ames $30.00")
    for key in ["tab", "enter", "down", "enter"] { tab.press(key) }
    expect tab.count(css(".settle:focus-within")) == 1
  }

  expect also_on_record(tab) == ["Ames let Bell off $30.00", "Ames let Cruz off $30.00"]
  expect tab.count(css(".confetti")) == 1
}
