// No sum is cut off, on any screen from a narrow phone's to a laptop's.
import test_tabs { BrowserTab, css }
import ./changes { Change }
import ./helpers {
  cuts_a_sum, link_to, open_sheet, open_touch_screen, payment, seven, shares, sheet_of, with_hall,
  with_sums_of,
}
import ./money { Currency, Price }
import ./sheet { max_lines }

with test_tabs

test "no figure is cut off, and seven families fit while the sums are under 1,000" {
  set_time_limit(120s)
  amount: Price = each(999_99, 9_999_99, 999_999_99)
  edits: List<Change> = [
    :set_currency(each(:dollar, :franc)),
    :add_purchase("Hall", amount, 1, :equal),
    :set_cell(8, 1, some(:percent(99_99))),
    :add_refund("Refund", amount - 1, 2, 8),
  ]
  tab = open_sheet(sheet_of(["Lindqvist"] + seven[1..], edits))
  tab.resize(1280, 800)
  expect not tab.overflows_horizontally(css(".resolved, .cell, td.numeric, .family-heading b"))
  if amount < 1_000_00 { expect not tab.overflows_horizontally(css(".sheet-grid")) }
}

const long_names: List<Text> = ["Richardson", "Lindqvist", "Papadopoulos"]

test "a narrow phone shows every digit of a share, beside a long name" {
  set_time_limit(120s)
  (currency, hall, refund, figures): (Currency, Price, Price?, List<Text>) = each(
    (:dollar, 1_000_00, 400_00, ["$333.34 $333.33 $333.33", "−$133.34 −$133.33 −$133.33"]),
    (
      :crown,
      10_000_00,
      4_000_00,
      ["kr 3,333.34 kr 3,333.33 kr 3,333.33", "−kr 1,333.34 −kr 1,333.33 −kr 1,333.33"],
    ),
    (:crown, 999_999_99, none, ["kr 333,333.33 kr 333,333.33 kr 333,333.33"]),
  )
  var edits: List<Change> = [:set_currency(currency), :add_purchase("Hall", hall, 1, :equal)]
  if refund is some(amount) { edits.push(:add_refund("Refund", amount, 1, 4)) }
  tab = open_sheet(sheet_of(long_names, edits))
  tab.resize(360, 800)
  expect shares(tab) == figures and not cuts_a_sum(tab)
}

// A phone's cards end at 704 px, and the panels are side by side from 896 px.
fn expect_whole_sums(tab: BrowserTab) {
  for width in [360, 412, 704, 705, 896, 1280] {
    tab.resize(width, 800)
    expect not cuts_a_sum(tab)
  }
}

test "every sum is whole at any width from 360 px, in any currency, up to the largest" {
  set_time_limit(120s)
  currency = Currency.all[each(0..Currency.all.size)]
  tab = open_sheet(with_sums_of(long_names + seven, each(999_99, 999_999_99), currency))
  tab.focus("Papadopoulos's part of Cake")
  expect_whole_sums(tab)
}

test "a fixed sum is whole on a row that isn't counted, though no share is as large" {
  set_time_limit(120s)
  edits: List<Change> = [:set_currency(:franc), :set_cell(11, 3, some(:fixed(999_999_99)))]
  expect_whole_sums(open_sheet(with_hall(long_names + seven, 5_00, edits: edits)))
}

test "the totals of a full sheet of the largest receipts are whole" {
  set_time_limit(120s)
  edits = [Change.set_currency(:franc), payment(1, 2, 999_999_99)]
    + List.filled(max_lines, Change.add_purchase("Hall", 999_999_99, 1, :equal))
  expect_whole_sums(open_sheet(sheet_of(long_names, edits)))
}

test "the totals are whole on a touch screen too, whose text is larger" {
  set_time_limit(120s)
  hall: Price = each(9_000_00, 999_999_99)
  sheet = with_hall(long_names + seven, hall, edits: [:set_currency(:franc)])
  expect_whole_sums(open_touch_screen(1280, 800, address: link_to(sheet)))
}

test "a form on a phone shows a receipt's whole amount, after a long name" {
  tab = open_sheet(with_sums_of(long_names, 999_999_99, :franc))
  tab.resize(360, 800)
  tab.click("The large hall at the Featherstonehaugh leisure centre: More")
  tab.click(each("Add a refund…", "Add a delivery charge…"))
  expect not cuts_a_sum(tab)
}
