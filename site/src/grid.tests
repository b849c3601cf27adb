import test_tabs { BrowserTab, css, open_tab, wait }
import ./changes { Change }
import ./helpers {
  add_family, add_receipt, cuts_a_sum, link_to, open_sheet, open_touch_screen, payment, saved_sheet,
  seven, shares, sheet_of, totals, with_hall, with_sums_of, with_uncounted_cake,
}
import ./ledger { Ledger }
import ./money { Currency, Price }
import ./sample
import ./sheet { Sheet, max_lines }

with test_tabs

// These figures were worked out by hand.
test "the example shows every family's share of every line" {
  tab = open_tab("/")
  expect tab.texts(css(".family-heading b")) == ["Okafor", "Lindqvist", "Park", "Rivera"]
  expect shares(tab) == [
    "$60.00 $30.00 $90.00 $60.00",
    "$35.00 $60.00 $35.00 $20.00",
    "$21.34 $0.00 $21.33 $21.33",
    "$15.86 $5.29 $15.87 $10.58",
    "$8.00 $8.00 $8.00 $7.99",
    "−$1.50 −$1.50 −$1.50 −$1.50",
    "$2.39 $1.32 $2.38 $1.86",
  ]
  expect totals(tab) == [
    "Share of the party $535.54 $141.09 $103.11 $171.08 $120.26",
    "Paid to shops, less refunds $535.54 $240.00 $150.00 $81.54 $64.00",
    "Balance +$98.91 +$46.89 −$89.54 −$56.26",
  ]
}

test "each line says how it's split" {
  tab = open_tab("/")
  expect tab.texts(css(".line-name small")) == [
    "Split by children",
    "As typed, and the rest equally",
    "As typed, and the rest equally",
    "As typed, and the rest by children",
    "Split equally",
    "Refund on Balloons",
    "Delivery of Party bags and Balloons",
  ]
}

fn with_prizes(count: Int) -> Sheet {
  var long = sample.party
  for number in 1..=count {
    long = changes.apply(long, :add_purchase("Prize {number}", 400, 1, :equal))
  }

  long
}

test "a long sheet can be walked from top to bottom, and shows a receipt that's added" {
  set_time_limit(120s)
  tab = open_sheet(with_prizes(60))
  tab.click("Park's part of Trampoline hall")
  for _ in 0..40 { tab.press("down") }
  expect tab.is_focused("Park's part of Prize 36")

  add_receipt(tab, "Pizza", "80", "Rivera")
  wait(1s)
  expect tab.bounding_box("Pizza: Name").overlaps(tab.bounding_box(css(".sheet-grid")))
  expect totals(tab)[0] == "Share of the party $855.54 $221.09 $183.11 $251.08 $200.26"
}

test "what's being typed is kept when its row is scrolled far out of view" {
  set_time_limit(120s)
  long = with_prizes(300)
  tab = open_sheet(long)
  tab.type("Park's part of Trampoline hall", "x")
  tab.scroll_by(css(".sheet-grid"), 0.0, 15_000.0)
  wait(1s)
  expect not tab.is_visible("Prize 100: Name")
  tab.click("Party name")
  expect saved_sheet(tab) == changes.apply(long, :set_cell(5, 3, some(:exempt)))
}

test "the arrows reach the next purchase past more refunds than are drawn" {
  set_time_limit(120s)
  var long = sample.party
  for number in 1..=200 {
    long = changes.apply(long, :add_refund("Ticket {number}", 100, 1, 5))
  }

  tab = open_sheet(long)
  tab.press_in("Park's part of Trampoline hall", "down")
  expect tab.is_focused("Park's part of Magician")
}

test "a move in any column reaches its row, wherever the sheet has been scrolled to" {
  set_time_limit(120s)
  (start, key, next) = each(
    ("Park's part of Magician", "down", "Park's part of Dinosaur cake"),
    ("Magician: Amount", "up", "Trampoline hall: Amount"),
    ("Magician: Name", "enter", "Dinosaur cake: Name"),
  )
  tab = open_sheet(with_prizes(300))
  tab.resize(each(1280, 390), 800)
  tab.click(start)
  tab.scroll_by(start, 0.0, 12_000.0)
  wait(1s)
  tab.press(key)
  expect tab.is_focused(next)
}

// Whether all of the target is inside the grid, with no scrolling. `point_at` fails the test if
// something else covers either end of it.
fn is_in_view(tab: BrowserTab, target: Str) -> Bool {
  (grid, box) = (tab.bounding_box(css(".sheet-grid")), tab.bounding_box(target))
  if box.x < grid.x or box.x + box.width > grid.x + grid.width + 0.5 { return false }
  for x in [2.0, box.width - 2.0] { tab.point_at(target, x, box.height / 2.0) }
  tab.bounding_box(target) == box
}

fn expect_rows_in_view(tab: BrowserTab) {
  for row in ["Hall", "Cake"] {
    for part in ["Name", "Amount", "More"] { expect is_in_view(tab, "{row}: {part}") }
  }

  expect is_in_view(tab, css(".problem p"))
}

test "seven families fit a laptop, and with twelve the last one's cell hides nothing" {
  set_time_limit(120s)
  tab = open_sheet(with_uncounted_cake(seven, 210_00))
  tab.resize(1280, 800)
  expect not tab.overflows_horizontally(css(".sheet-grid"))

  tab.click("Families")
  for name in ["Hill", "Ito", "Jones", "King", "Lee"] { add_family(tab, name, "1") }
  tab.click("Done")
  tab.click("Lee's part of Hall")
  expect is_in_view(tab, css(".cell.current"))
  expect_rows_in_view(tab)
}

fn crowd(count: Size) -> List<Text> { List.filled_by(count, column => "No. {column + 1}") }

test "however far the grid is scrolled, each row and the current cell stay in view" {
  set_time_limit(120s)
  (count, width, family) = each((9, 1280, 1), (40, 1280, 20), (12, 720, 12))
  tab = open_sheet(with_uncounted_cake(crowd(count), 210_00))
  tab.resize(width, 800)
  tab.focus("No. {family}'s part of Hall")
  for distance in [45.0, 9_000.0, -130.0, -9_000.0] {
    tab.scroll_by("Hall: Name", distance, 0.0)
    wait(1s)
    expect is_in_view(tab, css(".cell.current"))
    expect_rows_in_view(tab)

    // It's still under its own family's name.
    heading = tab.bounding_box(css(".family-heading:nth-child({family + 3})"))
    expect heading.x == tab.bounding_box(css("td:has(> .cell.current)")).x
  }
}

test "the keys bring each field of a wide row wholly into view, next to the one before" {
  set_time_limit(120s)
  tab = open_sheet(with_uncounted_cake(crowd(12), 210_00))
  tab.resize(each(1280, 720), 800)
  tab.focus("Hall: Paid by")
  for key in List.filled(12, "tab") + List.filled(11, "shift+tab") {
    tab.press(key)
    expect is_in_view(tab, css(".cell.current"))
    headings = tab.bounding_boxes(css(".family-heading"))
    expect every i in 1..12 { headings[i].x - headings[i - 1].x >= headings[i].width - 1.0 }
  }

  tab.press("shift+tab")
  expect tab.is_focused("Hall: Paid by") and is_in_view(tab, "Hall: Paid by")
}

test "no figure is cut off, and seven families fit while the sums are under 1,000" {
  set_time_limit(120s)
  amount: Price = each(999_99, 9_999_99, 999_999_99)
  edits: List<Change> = [
    :set_currency(each(:dollar, :franc)),
    :add_purchase("Hall", amount, 1, :equal),
    :set_cell(8, 1, some(:percent(99_99))),
    :add_refund("Refund", amount - 1, 2, 8),
  ]
  tab = open_sheet(sheet_of(["Lindqvist"] + seven[1..], edits))
  tab.resize(1280, 800)
  expect not tab.overflows_horizontally(css(".resolved, .cell, td.numeric, .family-heading b"))
  if amount < 1_000_00 { expect not tab.overflows_horizontally(css(".sheet-grid")) }
}

const long_names: List<Text> = ["Richardson", "Lindqvist", "Papadopoulos"]

test "a narrow phone shows every digit of a share, beside a long name" {
  set_time_limit(120s)
  (currency, hall, refund, figures): (Currency, Price, Price?, List<Text>) = each(
    (:dollar, 1_000_00, 400_00, ["$333.34 $333.33 $333.33", "−$133.34 −$133.33 −$133.33"]),
    (
      :crown,
      10_000_00,
      4_000_00,
      ["kr 3,333.34 kr 3,333.33 kr 3,333.33", "−kr 1,333.34 −kr 1,333.33 −kr 1,333.33"],
    ),
    (:crown, 999_999_99, none, ["kr 333,333.33 kr 333,333.33 kr 333,333.33"]),
  )
  var edits: List<Change> = [:set_currency(currency), :add_purchase("Hall", hall, 1, :equal)]
  if refund is some(amount) { edits.push(:add_refund("Refund", amount, 1, 4)) }
  tab = open_sheet(sheet_of(long_names, edits))
  tab.resize(360, 800)
  expect shares(tab) == figures and not cuts_a_sum(tab)
}

// A phone's cards end at 704 px, and the panels are side by side from 896 px.
fn expect_whole_sums(tab: BrowserTab) {
  for width in [360, 412, 704, 705, 896, 1280] {
    tab.resize(width, 800)
    expect not cuts_a_sum(tab)
  }
}

test "every sum is whole at any width from 360 px, in any currency, up to the largest" {
  set_time_limit(120s)
  currency = Currency.all[each(0..Currency.all.size)]
  tab = open_sheet(with_sums_of(long_names + seven, each(999_99, 999_999_99), currency))
  tab.focus("Papadopoulos's part of Cake")
  expect_whole_sums(tab)
}

test "a fixed sum is whole on a row that isn't counted, though no share is as large" {
  set_time_limit(120s)
  edits: List<Change> = [:set_currency(:franc), :set_cell(11, 3, some(:fixed(999_999_99)))]
  expect_whole_sums(open_sheet(with_hall(long_names + seven, 5_00, edits: edits)))
}

test "the totals of a full sheet of the largest receipts are whole" {
  set_time_limit(120s)
  edits = [Change.set_currency(:franc), payment(1, 2, 999_999_99)]
    + List.filled(max_lines, Change.add_purchase("Hall", 999_999_99, 1, :equal))
  expect_whole_sums(open_sheet(sheet_of(long_names, edits)))
}

test "the totals are whole on a touch screen too, whose text is larger" {
  set_time_limit(120s)
  hall: Price = each(9_000_00, 999_999_99)
  sheet = with_hall(long_names + seven, hall, edits: [:set_currency(:franc)])
  expect_whole_sums(open_touch_screen(1280, 800, address: link_to(sheet)))
}

test "a form on a phone shows a receipt's whole amount, after a long name" {
  tab = open_sheet(with_sums_of(long_names, 999_999_99, :franc))
  tab.resize(360, 800)
  tab.click("The large hall at the Featherstonehaugh leisure centre: More")
  tab.click(each("Add a refund…", "Add a delivery charge…"))
  expect not cuts_a_sum(tab)
}

// An upright sheet of Letter or A4 paper is this wide inside the printout's margins.
const letter_width = 695
const a4_width = 672

fn print(tab: BrowserTab, width: Int) -> List<Text> {
  tab.resize(width, 1000)
  tab.set_printing(true)
  tab.texts(css("tr.line"))
}

// Whether anything in the grid is wider than its box, or the grid is wider than the paper.
fn cuts_the_grid(tab: BrowserTab) -> Bool {
  tab.overflows_horizontally(
    css(
      "html, .sheet-grid, .sheet-grid :is(table, tr, td, td div, td label, td input, td select, td small)"
    )
  )
}

test "a printout of the example has each row's name, amount and payer in full" {
  tab = open_tab("/")
  rows = print(tab, letter_width)
  expect not cuts_the_grid(tab)
  expect rows[0].starts_with("Trampoline hall Split by children $240.00 Paid by Okafor")
  expect rows[1].starts_with("Magician As typed, and the rest equally $150.00 Paid by Lindqvist")
}

test "a printout has every family's share beside its name" {
  set_time_limit(120s)
  (count, first, others) = each((9, "$111.12", "$111.11"), (40, "$25.00", "$25.00"))
  names = ["Papadopoulos"] + crowd(count)[1..]
  tab = open_sheet(with_hall(names, 1_000_00))
  rows = print(tab, letter_width)
  expect not cuts_the_grid(tab)
  parts = names[1..].map(name => "{name} {others}").join(" ")
  expect rows == ["Hall Split equally $1,000.00 Paid by Papadopoulos Papadopoulos {first} {parts}"]
}

fn francs(cents: Int) -> Text { Currency.franc.format(cents) }

fn by_family(names: [Text], figure: fn(Size) -> Text) -> Text {
  List.filled_by(names.size, column => "{names[column]} {figure(column)}").join(" ")
}

test "whatever the families and the sums, paper has all of each row and total, and whose it is" {
  set_time_limit(120s)
  longest: List<Text> = [
    "The Featherstonehaugh-Cholmondeleys of Little Snoring",
    "W".repeat(60),
    "Lee",
  ]
  names = each(longest, longest + seven, longest + crowd(37))
  sheet = with_sums_of(names, each(9_99, 999_999_99), :franc)
  books = Ledger(sheet)
  tab = open_sheet(sheet)
  rows = print(tab, each(letter_width, a4_width))
  expect not cuts_the_grid(tab) and not cuts_a_sum(tab)

  expect rows.size == books.lines.size
  for row, line in books.lines {
    payer = sheet.family(line.payer_id)?.name else panic("a payer is on the sheet")
    printed = rows[row].replace(" by what's left", "").replace(" as first split", "")
    expect printed.starts_with(line.name) and printed.contains(" {francs(line.amount)} ")
    expect printed.ends_with("{payer} {by_family(names, column => francs(line.cost_to(column)))}")
  }

  in_all = francs(books.total())
  expect totals(tab) == [
    "Share of the party {in_all} {by_family(names, column => francs(books.cost_to(column)))}",
    "Paid to shops, less refunds {in_all} {by_family(names, column => francs(books.paid_by(column)))}",
    "Repaid to other families {by_family(names, column => francs(books.repaid_by(column)))}",
    "Balance {by_family(names, column => Currency.franc.format_signed(books.balances[column]))}",
  ]
}

test "a printout has the rows that were scrolled out of view" {
  set_time_limit(120s)
  rows = print(open_sheet(with_prizes(100)), a4_width)
  expect rows.size == 107 and rows[106].starts_with("Prize 100 ")
}
