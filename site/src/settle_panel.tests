import test_tabs { BrowserTab, css, open_tab }
import ./changes { Change }
import ./money { Price }
import ./sample
import ./sheet { Repayment, Sheet }
import ./helpers {
  add_family, add_receipt, also_on_record, crowd, enter, notices, open_sheet, pick, repayments,
  save_from_elsewhere, saved_sheet, seven, sheet_of, standings, three, totals, with_hall,
  with_uncounted_cake,
}

with test_tabs

const plan: List<Text> = [
  "Park pays Okafor $89.54",
  "Rivera pays Okafor $9.37",
  "Rivera pays Lindqvist $46.89",
]

test "ticking every repayment, in any order, leaves every balance at zero" {
  tab = open_tab("/")
  expect tab.texts(css(".settle .named > :last-child, .settle .sum")).join(" ")
    == "Park Okafor $89.54 Rivera Okafor $9.37 Rivera Lindqvist $46.89"
  expect tab.is_visible("$535.54 in all")
  for step in [1, 2, 0] {
    expect tab.count(css(".confetti")) == 0
    tab.click(plan[step])
    expect repayments(tab) == plan and tab.is_checked(plan[step])
  }

  expect totals(tab)[2..]
    == ["Repaid to other families −$98.91 −$46.89 $89.54 $56.26", "Balance $0.00 $0.00 $0.00 $0.00"]
  expect standings(tab).all(words => words.ends_with("is all square"))
  expect tab.is_visible("All square. Every balance is exactly zero.")
    and tab.count(css(".confetti")) == 1
}

test "twelve families that cancel out in pairs make just six repayments" {
  var gifts = List<Change>()
  for payer in 1..=6 {
    gifts.push(:add_purchase("Gift", Price(payer * 10_00), payer, :equal))
    gifts.push(:set_cell(12 + payer, 13 - payer, some(:percent(100_00))))
  }

  expect repayments(open_sheet(sheet_of(crowd(12), gifts))) == [
    "No. 7 pays No. 6 $60.00",
    "No. 8 pays No. 5 $50.00",
    "No. 9 pays No. 4 $40.00",
    "No. 10 pays No. 3 $30.00",
    "No. 11 pays No. 2 $20.00",
    "No. 12 pays No. 1 $10.00",
  ]
}

test "a repayment is on the statement, and a second click takes it back" {
  tab = open_tab("/")
  tab.click(plan[0])
  expect tab.texts(css(".statement li")).last() == "Received from Park −$89.54"
  expect tab.texts(css(".verdict")) == ["Okafor gets back $9.37"]
  tab.click(plan[0])
  expect repayments(tab) == plan and tab.count(css(".settle .paid")) == 0
}

test "a family that has already paid is paid back if its share then falls" {
  tab = open_tab("/")
  for step in plan { tab.click(step) }
  enter(tab, "Park's part of Magician", "x")
  expect repayments(tab) == ["Okafor pays Park $35.00"] + plan
  expect not tab.is_checked("Okafor pays Park $35.00")
}

test "unticking a repayment from before a change can alter other families' repayments" {
  tab = open_tab("/")
  tab.click(plan[1])
  enter(tab, "Dinosaur cake: Amount", "100")
  expect repayments(tab).has("Park pays Lindqvist $24.00")
  tab.click(plan[1])
  expect repayments(tab)
    == ["Park pays Okafor $86.91", "Park pays Lindqvist $14.63", "Rivera pays Lindqvist $32.26"]
}

test "a click that also ends an edit doesn't tick the repayment that takes the box's place" {
  tab = open_tab("/")
  tab.type("Park's part of Trampoline hall", "x")
  tab.click(plan[0])
  expect saved_sheet(tab).repaid == []
  expect repayments(tab)[0] == "Rivera pays Okafor $62.91"
}

test "however the list changes under a press, no box changes but the one that was pressed" {
  set_time_limit(120s)
  (field, text) = each(
    ("Park's part of Trampoline hall", "x"),
    ("Okafor's part of Dinosaur cake", "$5"),
    ("Magician: Amount", "900"),
    ("Park's part of Magician", "90%"),
  )
  pressed = plan[each(0..plan.size)]
  tab = open_tab("/")
  tab.click(plan[1])
  tab.type(field, text)

  // `click` would fail the test if the box moved away, which is a harmless way for this to end.
  if each(false, true) {
    tab.finger_down(pressed, 8.0, 8.0)
    tab.finger_up()
  } else {
    tab.hover(pressed)
    tab.pointer_down()
    tab.pointer_up()
  }

  sheet = saved_sheet(tab)
  recorded = sheet.repaid.map(repayment => summary.describe(repayment, sheet))
  expect recorded.filter(words => words != pressed)
    == if pressed == plan[1] { [] } else { [plan[1]] }
}

test "the list warns while a row isn't counted, and so does its copy" {
  tab = open_tab("/")
  enter(tab, "Park's part of Magician", "90%")
  warning = "1 row isn't counted yet, so these figures may change."
  tab.click("Copy for the group chat")
  expect tab.is_visible(warning) and (tab.copied() else "").ends_with(warning)
}

test "the message for the group chat has the balances and the repayments" {
  tab = open_tab("/")
  tab.click(plan[1])
  tab.click("Copy for the group chat")
  expect tab.copied() == """
    Four friends turn seven: $535.54 in all

    Okafor gets back $89.54 (share $141.09, spent $240.00)
    Lindqvist gets back $46.89 (share $103.11, spent $150.00)
    Park owes $89.54 (share $171.08, spent $81.54)
    Rivera owes $46.89 (share $120.26, spent $64.00)

    • Park pays Okafor $89.54
    • Rivera pays Lindqvist $46.89
    • Rivera pays Okafor $9.37 (done)
    """
}

test "there's no confetti while rows aren't counted" {
  tab = open_tab("/")
  enter(tab, "Park's part of Balloons", "$99")
  expect tab.is_visible("3 rows aren't counted yet, so these figures may change.")
  enter(tab, "Park's part of Magician", "90%")
  expect tab.is_visible("4 rows aren't counted yet, so these figures may change.")
  for step in repayments(tab) { tab.click(step) }
  expect standings(tab).all(words => words.ends_with("is even so far"))
    and tab.count(css(".confetti")) == 0
}

test "nobody is all square until the row that isn't counted has gone" {
  tab = open_sheet(with_uncounted_cake(three, 90_00))
  for family in ["Bell", "Cruz"] { tab.click("{family} pays Ames $30.00") }
  expect tab.texts(css(".lead")) == ["Nothing to repay on the rows counted so far."]
  expect standings(tab)[1] == "Bell is even so far"
  expect tab.texts(css(".verdict")) == ["Ames is even so far"]
  tab.click("Copy for the group chat")
  expect (tab.copied() else "").contains("\nBell is even so far (share $30.00, spent $0.00)\n")

  pick(tab, "Cake", "Remove")
  expect tab.texts(css(".lead")) == ["All square. Every balance is exactly zero."]
  expect standings(tab)[1] == "Bell is all square"
}

// Bell has repaid half of one $40 receipt and owes half of another, and Diaz owes for the hats.
fn with_twin_repayments() -> BrowserTab {
  tab = open_tab("/")
  tab.click("Start your own")
  for name in ["Ames", "Bell", "Cruz", "Diaz"] { add_family(tab, name, "1") }
  tab.click("Done")
  add_pair_receipt(tab, "Hall", "40", "Ames", ["Cruz", "Diaz"])
  tab.click("Bell pays Ames $20.00")
  add_pair_receipt(tab, "Cake", "40", "Ames", ["Cruz", "Diaz"])
  add_pair_receipt(tab, "Hats", "10", "Cruz", ["Ames", "Bell"])
  tab
}

fn add_pair_receipt(tab: BrowserTab, name: Str, amount: Str, payer: Str, exempt: [Str]) {
  add_receipt(tab, name, amount, payer)
  for family in exempt { enter(tab, "{family}'s part of {name}", "x") }
}

fn box(row: Int) -> Text { css(".settle li:nth-child({row}) input") }

fn ticks(tab: BrowserTab) -> List<Bool> {
  List.filled_by(repayments(tab).size, i => tab.is_checked(box(i + 1)))
}

const twins: List<Text> = ["Bell pays Ames $20.00", "Bell pays Ames $20.00", "Diaz pays Cruz $5.00"]

test "a repayment that's just like an earlier one is listed and ticked separately" {
  set_time_limit(120s)
  tab = with_twin_repayments()
  expect repayments(tab) == twins and ticks(tab) == [true, false, false]
  tab.click(box(2))
  expect repayments(tab) == twins and ticks(tab) == [true, true, false]
  expect totals(tab).last() == "Balance $0.00 $0.00 +$5.00 −$5.00"
}

test "of two ticked twins only the lower can be unticked, so a second click can't clear both" {
  set_time_limit(120s)
  tab = with_twin_repayments()
  expect not tab.is_disabled(box(1))
  tab.click(box(2))
  expect tab.is_disabled(box(1))
  tab.click(box(2))
  expect repayments(tab) == twins and ticks(tab) == [true, false, false]
}

test "a box that's locked says why, to someone who has no mouse" {
  set_time_limit(120s)
  tab = with_twin_repayments()
  advice = "Where two ticked repayments are alike, untick the lower one first."
  expect not tab.is_visible(advice)
  tab.click(box(2))
  expect tab.is_visible(advice)
}

test "twin repayments that are both taken back become one, which ticking another doesn't alter" {
  set_time_limit(120s)
  tab = with_twin_repayments()
  for row in [2, 2, 1] { tab.click(box(row)) }
  merged: List<Text> = ["Bell pays Ames $40.00", "Diaz pays Cruz $5.00"]
  expect repayments(tab) == merged
  tab.click(box(2))
  expect repayments(tab) == merged and ticks(tab) == [false, true]
}

test "a box keeps the focus when it's ticked and unticked from the keyboard" {
  tab = open_tab("/")
  tab.press_in(plan[1], "space")
  expect tab.is_checked(plan[1]) and tab.is_focused(plan[1])
  tab.press("space")
  expect not tab.is_checked(plan[1]) and tab.is_focused(plan[1])
}

test "a full record of repayments is drawn, and one can still be taken back" {
  set_time_limit(120s)
  repaid = List.filled_by(1_000, i => Repayment { from: 1, to: 2, amount: i + 1 })
  tab = open_sheet(Sheet { ..sample.party, repaid })
  expect tab.count(css(".settle .paid")) == 1_000
  tab.click(box(1))
  expect saved_sheet(tab).repaid == repaid[1..]
}

const let_off_all = "Let off all under $1.00"
const prompt_payers: List<Text> = ["Bell", "Cruz", "Diaz", "Evans"]

// Four families have settled up when Gray's receipt leaves each of them $0.50 short.
fn with_late_candles() -> BrowserTab {
  tab = open_sheet(with_hall(seven, 210_00))
  for family in prompt_payers { tab.click("{family} pays Ames $30.00") }
  add_receipt(tab, "Candles", "3.50", "Gray")
  tab
}

fn open_repayments(tab: BrowserTab) -> List<Text> {
  repayments(tab).filter(words => not tab.is_checked(words))
}

test "all the repayments under $1.00 are let off as one step, even by a double click" {
  set_time_limit(120s)
  tab = with_late_candles()
  tab.double_click(let_off_all)
  large: List<Text> = ["Fox pays Ames $30.50", "Gray pays Ames $27.00"]
  expect also_on_record(tab) == prompt_payers.map(family => "Ames let {family} off $0.50")
  expect open_repayments(tab) == large and not tab.is_visible(let_off_all)

  tab.click("Undo")
  expect open_repayments(tab) == prompt_payers.map(family => "{family} pays Ames $0.50") + large
  enter(tab, "Candles: Amount", "7")
  expect open_repayments(tab)[..4] == prompt_payers.map(family => "{family} pays Ames $1.00")
  expect not tab.is_visible(let_off_all)
}

test "four small repayments are let off if the record has room for all four, and else none is" {
  set_time_limit(120s)
  on_record = each(996, 997)
  tab = with_late_candles()
  var crowded = saved_sheet(tab)

  // These cancel out.
  cents = on_record - 5
  crowded.repaid.extend(List.filled(cents, Repayment { from: 6, to: 7, amount: 1 }))
  crowded.repaid.push(Repayment { from: 7, to: 6, amount: cents })
  save_from_elsewhere(tab, crowded)
  tab.click(let_off_all)
  if on_record == 996 {
    expect saved_sheet(tab).record_count() == 1_000
  } else {
    expect notices(tab).contains("This sheet can't record any more.")
    expect saved_sheet(tab) == crowded and tab.count(css(".settle label:not(.paid)")) == 6
  }
}

test "small repayments are let off in the list's order, leaving any that's ticked" {
  tab = open_sheet(with_hall(seven[..4], 3_96, edits: [:set_currency(:pound)]))

  // Unticking Bell's puts it last in the plan, though not in the list.
  for family in ["Bell", "Bell", "Diaz"] { tab.click("{family} pays Ames £0.99") }
  tab.click("Let off all under £1.00")
  expect also_on_record(tab) == ["Ames let Bell off £0.99", "Ames let Cruz off £0.99"]
}
