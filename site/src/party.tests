import test_tabs { BrowserTab, open_tab }
import ./helpers {
  also_on_record, enter, notices, open_sheet, open_stored, payment, pick, record_payment,
  repayments, save_from_elsewhere, saved_sheet, shares, standings, three, totals, with_hall,
  with_van,
}

with test_tabs

test "edits outlast a reload" {
  tab = open_tab("/")
  enter(tab, "Party name", " Pirates ")
  enter(tab, "Park's part of Trampoline hall", "x")
  tab.reload()
  expect tab.value("Party name") == "Pirates" and shares(tab)[0] == "$96.00 $48.00 $0.00 $96.00"
}

test "two tabs that edit at once keep both edits, and neither can undo the other's" {
  (first, second) = (open_tab("/"), open_tab("/"))
  first.type("Park's part of Trampoline hall", "x")
  second.type("Rivera's part of Trampoline hall", "x")
  first.press("enter")
  second.press("enter")
  expect [first, second].all(tab => shares(tab)[0] == "$160.00 $80.00 $0.00 $0.00")
  expect first.is_disabled("Undo")
  second.click("Undo")
  expect shares(first)[0] == "$96.00 $48.00 $0.00 $96.00"
}

const saved_text = `{"title":"","currency":"dollar",`
  + `"families":[{"id":1,"name":"Ames","children":1},{"id":2,"name":"Bell","children":1},`
  + `{"id":3,"name":"Cruz","children":1}],`
  + `"receipts":[{"id":4,"name":"Cake","amount":6000,"paid_by":1,`
  + `"kind":{"purchase":{"basis":"equal","cells":[[1,{"fixed":4000}]]}},"spread":"by_goods","refunds":[]},`
  + `{"id":5,"name":"Van","amount":900,"paid_by":1,"kind":{"delivery":[4]},"spread":"equal",`
  + `"refunds":[{"id":6,"name":"Refund","amount":300,"received_by":1}]}],`
  + `"repaid":[{"from":3,"to":1,"amount":1200}],`
  + `"dealings":[{"payment":{"from":2,"to":1,"amount":1150,"note":"Cash"}},`
  + `{"let_off":{"from":2,"to":1,"amount":50}}],"agreed":[],"next_id":7}`

test "a saved sheet opens with all that's on it, and an edit rewrites only its own part" {
  tab = open_stored(saved_text)
  expect shares(tab)[1..] == ["$3.00 $3.00 $3.00", "−$1.00 −$1.00 −$1.00"]
  expect totals(tab)[0] == "Share of the party $66.00 $42.00 $12.00 $12.00"
  expect repayments(tab) == ["Cruz pays Ames $12.00"] and tab.is_checked("Cruz pays Ames $12.00")
  expect also_on_record(tab) == ["Bell paid Ames $11.50 (Cash)", "Ames let Bell off $0.50"]
  expect standings(tab) == three.map(family => "{family} is all square")
  enter(tab, "Party name", "Pirates")
  expect tab.stored(:local, "party-sheet") == saved_text.replace(`"title":""`, `"title":"Pirates"`)
}

test "Undo goes back 200 steps, and no further" {
  set_time_limit(5m)
  tab = open_tab("/")
  for number in 1..=201 { enter(tab, "Party name", "Party {number}") }
  for _ in 0..200 { tab.click("Undo") }
  expect tab.value("Party name") == "Party 1" and tab.is_disabled("Undo")
}

// A tab that was frozen, or in the back/forward cache, hasn't heard what another has saved.
fn save_unheard(tab: BrowserTab, change: Change) -> Sheet {
  theirs = changes.apply(saved_sheet(tab), change)
  save_from_elsewhere(tab, theirs, is_heard: false)
  theirs
}

const add_hats = Change.add_purchase("Hats", 5_00, 1, :equal)

test "a box that two tabs both tick is recorded once" {
  tab = open_tab("/")
  shown = repayments(tab)
  plan = Ledger(sample.party).repayments_due()
  _ = save_unheard(tab, :tick(plan[0], plan))
  tab.click(shown[0])
  expect saved_sheet(tab).repaid == [plan[0]]
  expect repayments(tab) == shown and tab.is_checked(shown[0])
}

test "Undo doesn't erase a receipt that another tab has added" {
  tab = open_tab("/")
  enter(tab, "Party name", "Pirates")
  theirs = save_unheard(tab, add_hats)
  tab.click("Undo")
  expect saved_sheet(tab) == theirs and tab.is_disabled("Undo")
}

test "a tab that still shows the example doesn't replace the real sheet without asking" {
  tab = open_tab("/")
  theirs = save_unheard(tab, add_hats)
  tab.click("Start your own")
  expect saved_sheet(tab) == theirs and not tab.is_visible("New family")
  tab.click("Start your own")
  tab.click("Start a new sheet")
  expect tab.is_visible("New family")
}

test "removing a row doesn't remove the one that has its id on another party's sheet" {
  tab = open_tab("/")
  var pirates = sample.party
  pirates.receipts[1].name = "Ship"
  _ = save_unheard(tab, :replace(pirates))
  pick(tab, "Magician", "Remove")
  expect saved_sheet(tab) == pirates
}

test "an edit that's refused says why, and works the second time" {
  tab = open_tab("/")
  theirs = save_unheard(tab, add_hats)
  enter(tab, "Party name", "Pirates")
  expect notices(tab).contains("Another tab had changed the sheet")
  expect tab.value("Hats: Amount") == "$5.00"
  enter(tab, "Party name", "Pirates")
  expect saved_sheet(tab) == Sheet { ..theirs, title: "Pirates" }
}

test "a tab that's out of date can't change how a delivery is split" {
  tab = open_sheet(with_van(:by_goods))
  theirs = save_unheard(tab, add_hats)
  pick(tab, "Van", "Split equally")
  expect saved_sheet(tab) == theirs and notices(tab).contains("Another tab had changed the sheet")
}

test "a tab is out of date if all that it missed is how a delivery is split" {
  tab = open_sheet(with_van(:by_goods))
  theirs = save_unheard(tab, :set_spread(5, :equal))
  tab.click("Bell pays Ames $11.50")
  expect saved_sheet(tab) == theirs and repayments(tab)[0] == "Bell pays Ames $13.00"
}

type Dealt = recording | letting_off | letting_off_all | removing

fn deal(tab: BrowserTab, step: Dealt) {
  match step {
    :recording => record_payment(tab, "Cruz", "Ames", "5")
    :letting_off => pick(tab, "Cruz pays Ames $30.00", "Let off")
    :letting_off_all => tab.click("Let off all under $1.00")
    :removing => tab.click("Remove Bell paid Ames $29.50")
  }
}

fn nearly_paid() -> Sheet { with_hall(three, 90_00, edits: [payment(2, 1, 29_50)]) }

test "a tab that's out of date can't record or remove a payment or a let-off" {
  tab = open_sheet(nearly_paid())
  theirs = save_unheard(tab, :set_title("Pirates"))
  deal(tab, Dealt.all[each(0..Dealt.all.size)])
  expect saved_sheet(tab) == theirs and notices(tab).contains("Another tab had changed the sheet")
}

test "recording or removing a payment or a let-off is one Undo" {
  tab = open_sheet(nearly_paid())
  deal(tab, Dealt.all[each(0..Dealt.all.size)])
  expect saved_sheet(tab) != nearly_paid()
  tab.click("Undo")
  expect saved_sheet(tab) == nearly_paid()
}

test "edits and Undo still work in a browser that can't save them" {
  tab = open_tab("/")
  if each(false, true) { enter(tab, "Party name", "Saved") }
  tab.set_storage_full(true)
  for name in ["Pirates", "Mermaids", "Robots"] { enter(tab, "Party name", name) }
  tab.click("Undo")
  expect tab.value("Party name") == "Mermaids"
  expect tab.is_visible("Your changes couldn't be saved on this device.")
}
