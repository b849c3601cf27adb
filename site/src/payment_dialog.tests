import test_tabs { BrowserTab, css, open_tab }
import ./helpers {
  add_receipt, also_on_record, fill_payment, notices, open_sheet, pick, record_payment, repayments,
  saved_sheet, shared_link, sheet_of, standings, statement_of, three, totals, with_hall,
}

with test_tabs

fn warns(tab: BrowserTab) -> Bool { tab.is_visible("This will change other repayments.") }

test "a payment can be recorded once there are two families" {
  count = each(0..=2)
  tab = open_sheet(sheet_of(three[..count], []))
  if count == 0 { tab.click("Done") }
  expect tab.is_disabled("Record a payment") == (count < 2)
}

test "a deposit that's paid before any receipt counts, is kept and shared, and can be removed" {
  set_time_limit(120s)
  tab = open_sheet(sheet_of(three, []))
  fill_payment(tab, "Bell", "Ames", "20", note: "Deposit")
  expect not warns(tab)
  tab.click("Record the payment")
  expect repayments(tab) == ["Ames pays Bell $20.00"]

  add_receipt(tab, "Hall", "90", "Ames")
  expect tab.is_visible("$90.00 in all")
  expect repayments(tab) == ["Bell pays Ames $10.00", "Cruz pays Ames $30.00"]
  expect totals(tab)[2..]
    == ["Repaid to other families −$20.00 $20.00 $0.00", "Balance +$40.00 −$10.00 −$30.00"]
  expect statement_of(tab, "Bell")[2..] == ["Repayments +$20.00", "Paid Ames Deposit +$20.00"]
  expect statement_of(tab, "Ames").last() == "Received from Bell Deposit −$20.00"

  line = "Bell paid Ames $20.00 (Deposit)"
  tab.reload()
  shared = open_tab(shared_link(tab), browser: "other")
  expect also_on_record(tab) == [line] and also_on_record(shared) == [line]

  tab.click("Families")
  tab.click("Remove Bell")
  expect notices(tab).contains("This family is named under “Also on record”.")
  tab.click("Done")
  tab.click("Remove {line}")
  expect repayments(tab) == ["Bell pays Ames $30.00", "Cruz pays Ames $30.00"]
}

test "a payment that can't be recorded is refused with the reason, at its field" {
  set_time_limit(120s)
  sheet = with_hall(three[..2], 10_00)
  tab = open_sheet(sheet)
  price_advice = "An amount looks like 12.50, and is above zero and under a million."
  wrong: List<(Text, Text, Text, Size, Text, Text)> = [
    ("Choose…", "Ames", "5", 0, "Who paid", "Choose who paid."),
    ("Bell", "Choose…", "5", 0, "Who was paid", "Choose who was paid."),
    (
      "Bell",
      "Bell",
      "5",
      0,
      "Who was paid",
      "A family can't pay itself. Choose two different families.",
    ),
    ("Bell", "Ames", "$0.00", 0, "How much", price_advice),
    ("Bell", "Ames", "-5", 0, "How much", price_advice),
    ("Bell", "Ames", "$1,000,000.00", 0, "How much", price_advice),
    ("Bell", "Ames", "5", 61, "Note (optional)", "A note has room for 60 characters."),
  ]
  for (from, to, amount, characters, field, reason) in wrong {
    record_payment(tab, from, to, amount, note: "n".repeat(characters))
    expect tab.texts(css("dialog .danger")) == [reason] and tab.is_focused(field)
    tab.click("Cancel")
  }

  expect saved_sheet(tab) == sheet
}

test "the least and the largest payments are recorded, in the sheet's currency" {
  tab = open_sheet(sheet_of(three, [:set_currency(:euro)]))
  record_payment(tab, "Cruz", "Ames", "€999,999.99", note: "n".repeat(60))
  record_payment(tab, "Bell", "Ames", "0.01", note: "  ")
  expect also_on_record(tab)
    == ["Cruz paid Ames €999,999.99 ({"n".repeat(60)})", "Bell paid Ames €0.01"]
}

test "a double click records one payment, and one Undo takes it back" {
  tab = open_sheet(with_hall(three, 90_00))
  fill_payment(tab, "Bell", "Ames", "5")
  tab.double_click("Record the payment")
  expect also_on_record(tab) == ["Bell paid Ames $5.00"] and saved_sheet(tab).record_count() == 1
  tab.click("Undo")
  expect saved_sheet(tab) == with_hall(three, 90_00)
}

test "paying part of a repayment leaves the others, although a shorter list would now do" {
  tab = open_tab("/")
  pick(tab, "Park pays Okafor $89.54", "Paid another sum…")
  expect tab.value("How much") == "89.54"
  tab.type("How much", "$42.65")
  expect not warns(tab)
  tab.click("Record the payment")
  kept: List<Text> = [
    "Park pays Okafor $46.89",
    "Rivera pays Okafor $9.37",
    "Rivera pays Lindqvist $46.89",
  ]
  expect repayments(tab) == kept and also_on_record(tab) == ["Park paid Okafor $42.65"]
  tab.reload()
  expect repayments(tab) == kept
  pick(tab, kept[1], "Let off")
  expect repayments(tab) == [kept[0], kept[2]]
}

test "between two families an overpayment brings no warning, but is too much to let off" {
  tab = open_sheet(with_hall(three[..2], 10_00))
  fill_payment(tab, "Bell", "Ames", "50")
  expect not warns(tab)
  tab.click("Record the payment")
  pick(tab, "Ames pays Bell $45.00", "Let off")
  expect notices(tab)
    .contains("Ames can't be let off more in all than its share of the party, which is $5.00.")
  expect repayments(tab) == ["Ames pays Bell $45.00"]
    and also_on_record(tab) == ["Bell paid Ames $50.00"]
}

test "the form warns just when another pair's repayment would change or go" {
  set_time_limit(120s)
  tab = open_sheet(with_hall(three, 90_00))
  cases: List<(Text, Text, Text, Bool, List<Text>)> = [
    ("Bell", "Cruz", "30", true, ["Cruz pays Ames $60.00"]),
    ("Bell", "Ames", "35", true, ["Cruz pays Ames $25.00", "Cruz pays Bell $5.00"]),
    ("Bell", "Ames", "30", false, ["Cruz pays Ames $30.00"]),
    ("Ames", "Bell", "5", false, ["Bell pays Ames $35.00", "Cruz pays Ames $30.00"]),
  ]
  for (from, to, amount, is_warned, left) in cases {
    fill_payment(tab, from, to, amount)
    expect warns(tab) == is_warned
    tab.click("Record the payment")
    expect repayments(tab) == left
    tab.click("Undo")
  }
}

test "another sum can be paid by keyboard alone, and the focus comes back to the list" {
  tab = open_sheet(with_hall(three, 90_00))
  tab.focus("Bell pays Ames $30.00")
  for key in ["tab", "enter", "enter"] { tab.press(key) }
  expect tab.is_focused("How much")
  for key in ["7", "enter"] { tab.press(key) }
  expect also_on_record(tab) == ["Bell paid Ames $7.00"]
  expect tab.count(css(".settle:focus-within")) == 1
}

test "only an open repayment has a menu" {
  tab = open_sheet(with_hall(three, 90_00))
  tab.click("Bell pays Ames $30.00")
  expect tab.is_visible("Cruz pays Ames $30.00: More")
    and not tab.is_visible("Bell pays Ames $30.00: More")
}

test "a payment of Fr.50 is fifty francs" {
  tab = open_sheet(with_hall(three, 150_00, edits: [:set_currency(:franc)]))
  record_payment(tab, "Bell", "Ames", "Fr.50")
  expect also_on_record(tab) == ["Bell paid Ames Fr 50.00"]
  expect standings(tab)[1] == "Bell is all square"
    and repayments(tab) == ["Cruz pays Ames Fr 50.00"]
}
