import json
import test_tabs { css, open_tab }
import ./changes { Change }
import ./helpers {
  add_family, enter, open_sheet, open_stored, pick, problems, record_payment, repayments,
  saved_sheet, shares, sheet_of, three,
}
import ./sample
import ./sheet { Repayment, Sheet }

with test_tabs

test "the page fits a phone, a tablet and a laptop, with long names and a problem" {
  set_time_limit(120s)
  tab = open_tab("/")
  tab.click("Families")
  add_family(tab, "The Featherstonehaugh-Cholmondeleys", "2")
  tab.click("Done")
  enter(tab, "Park's part of Magician", "90%")
  record_payment(
    tab,
    "The Featherstonehaugh-Cholmondeleys",
    "Park",
    "999,999.99",
    note: "W".repeat(60),
  )
  for width in [340, 700, 1280] {
    tab.resize(width, 800)
    expect not tab.overflows_horizontally(css("html"))
    expect not tab.overflows_horizontally(css(".settle"))
  }

  tab.resize(340, 800)
  expect not tab.overflows_horizontally(css(".sheet-grid"))
}

test "hovering tells nothing that isn't written on the page" {
  twin = Repayment { from: 3, to: 1, amount: 20_00 }
  tab = open_stored(json.encode(Sheet { ..sample.party, repaid: [twin, twin] }))
  enter(tab, "Park's part of Magician", "90%")
  var repeating_their_text = 0
  for text in Set.of(tab.texts(css("[title]"))) {
    repeating_their_text += tab.texts(css("[title=\"{text}\"]", text: text)).size
  }

  expect repeating_their_text == tab.texts(css("[title]")).size
}

fn says_all_square(text: Str) -> Bool { text.lower_ascii().contains("all square") }

test "whatever keeps a row from being counted, nothing says all square while people settle up" {
  set_time_limit(120s)
  hall = Change.add_purchase("Hall", 90_00, 1, :equal)
  cake = Change.add_purchase("Cake", 45_00, 2, :equal)
  edits: List<Change> = each(
    [cake, :set_cell(4, 1, some(:fixed(50_00)))],
    [hall, cake, :set_cell(5, 1, some(:fixed(50_00))), :add_refund("Refund", 1_00, 2, 5)],
    [hall, :add_purchase("Cake", 45_00, 2, :children)]
      + [1, 2, 3].map(family => Change.set_children(family, 0)),
    [hall, :add_delivery("Van", 5_00, 1, [], :by_goods)],
    [hall, :add_refund("Refund", 91_00, 1, 4)],
  )
  tab = open_sheet(sheet_of(three, edits))
  expect not problems(tab).is_empty()
  always(
    () => not says_all_square(tab.screen()),
    () => {
      for step in repayments(tab) { tab.click(step) }
      for family in three { tab.click(css("[role=tab]", showing: family)) }
    },
  )
  tab.click("Copy for the group chat")
  expect tab.copied() is some(message) and not says_all_square(message)
}

test "a saved sheet that can't be read is reported" {
  tab = open_stored(`{"families":[{"id":1}]}`)
  expect tab.is_visible(
    "The sheet that this browser saved couldn't be read, so this is the example."
  )
}

test "an edit sets an unreadable sheet aside, and doesn't erase it" {
  tab = open_stored(`{"families":[{"id":1}]}`)
  enter(tab, "Party name", "Pirates")
  expect saved_sheet(tab).title == "Pirates"
  expect tab.stored(:local, "party-sheet.unread") == `{"families":[{"id":1}]}`
}

test "a saved sheet whose delivery lists a purchase below it is reported, and not spread wrongly" {
  var stored = sample.party
  stored.title = "Written by hand"
  stored.receipts.swap(4, 5)
  tab = open_stored(json.encode(stored))
  expect tab.value("Party name") == sample.party.title
    and tab.is_visible(
      "The sheet that this browser saved couldn't be read, so this is the example."
    )
}

test "a row that's removed in another tab while it's being typed in does no harm" {
  (first, second) = (open_tab("/"), open_tab("/"))
  first.type("Park's part of Magician", "$1")
  pick(second, "Magician", "Remove")
  expect shares(first).size == 6 and first.is_visible("In any cell, type")
  enter(first, "Park's part of Dinosaur cake", "x")
  expect shares(second)[1] == "$32.00 $0.00 $0.00 $32.00"
}

test "clicking and typing at random never breaks the page" {
  set_time_limit(120s)
  open_tab("/").run_random_steps(80)
}
