import test_tabs { css }
import ./helpers { also_on_record, open_sheet, payment, three, with_hall }

with test_tabs

test "a double click removes one line, even if the next is just like it" {
  twin = payment(2, 1, 5_00)
  tab = open_sheet(with_hall(three, 90_00, edits: [twin, twin, twin, payment(3, 1, 1_00)]))
  tab.double_click(css(".dealings li:nth-child({each(1..=3)}) button"))
  expect also_on_record(tab)
    == ["Bell paid Ames $5.00", "Bell paid Ames $5.00", "Cruz paid Ames $1.00"]
}

test "the line that's removed is the one that was chosen, and the focus stays in the panel" {
  twin = payment(2, 1, 5_00)
  tab = open_sheet(with_hall(three, 90_00, edits: [twin, payment(3, 1, 1_00), twin]))
  tab.press_in(css(".dealings li:nth-child(3) button"), "enter")
  expect also_on_record(tab) == ["Bell paid Ames $5.00", "Cruz paid Ames $1.00"]
  expect tab.is_visible("Also on record") and tab.is_focused(css(".dealings ol"))
  for line in also_on_record(tab) { tab.press_in("Remove {line}", "enter") }
  expect not tab.is_visible("Also on record") and tab.is_focused(css(".settle"))
}

test "the group chat's text has the open repayments, the ticked ones, and then the rest" {
  tab = open_sheet(with_hall(three, 90_00, edits: [payment(2, 1, 20_00, note: "Deposit")]))
  tab.click("Bell pays Ames $10.00")
  tab.click("Copy for the group chat")
  expect (tab.copied() else "").ends_with(
    "\n\n• Cruz pays Ames $30.00\n• Bell pays Ames $10.00 (done)\n• Bell paid Ames $20.00 (Deposit)"
  )
}
