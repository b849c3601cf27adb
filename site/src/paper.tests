// What a printout has on it.
import test_tabs { BrowserTab, css, open_tab }
import ./helpers {
  crowd, cuts_a_sum, open_sheet, seven, shares, totals, with_hall, with_prizes, with_sums_of,
}
import ./ledger { Ledger }
import ./money { Currency }

with test_tabs

// An upright sheet of Letter or A4 paper is this wide inside the printout's margins.
const letter_width = 695
const a4_width = 672

fn print(tab: BrowserTab, width: Int) -> List<Text> {
  tab.resize(width, 1000)
  tab.set_printing(true)
  tab.texts(css("tr.line"))
}

// Whether anything in the grid is wider than its box, or the grid is wider than the paper.
fn cuts_the_grid(tab: BrowserTab) -> Bool {
  tab.overflows_horizontally(
    css(
      "html, .sheet-grid, .sheet-grid :is(table, tr, td, td div, td label, td input, td select, td small)"
    )
  )
}

test "a printout of the example has each row's name, amount and payer in full" {
  tab = open_tab("/")
  rows = print(tab, letter_width)
  expect not cuts_the_grid(tab)
  expect rows[0].starts_with("Trampoline hall Split by children $240.00 Paid by Okafor")
  expect rows[1].starts_with("Magician As typed, and the rest equally $150.00 Paid by Lindqvist")
}

test "a printout has every family's share beside its name" {
  set_time_limit(120s)
  (count, first, others) = each((9, "$111.12", "$111.11"), (40, "$25.00", "$25.00"))
  names = ["Papadopoulos"] + crowd(count)[1..]
  tab = open_sheet(with_hall(names, 1_000_00))
  rows = print(tab, letter_width)
  expect not cuts_the_grid(tab)
  parts = names[1..].map(name => "{name} {others}").join(" ")
  expect rows == ["Hall Split equally $1,000.00 Paid by Papadopoulos Papadopoulos {first} {parts}"]
}

fn francs(cents: Int) -> Text { Currency.franc.format(cents) }

fn by_family(names: [Text], figure: fn(Size) -> Text) -> Text {
  List.filled_by(names.size, column => "{names[column]} {figure(column)}").join(" ")
}

test "whatever the families and the sums, paper has all of each row and total, and whose it is" {
  set_time_limit(120s)
  longest: List<Text> = [
    "The Featherstonehaugh-Cholmondeleys of Little Snoring",
    "W".repeat(60),
    "Lee",
  ]
  names = each(longest, longest + seven, longest + crowd(37))
  sheet = with_sums_of(names, each(9_99, 999_999_99), :franc)
  books = Ledger(sheet)
  tab = open_sheet(sheet)
  rows = print(tab, each(letter_width, a4_width))
  expect not cuts_the_grid(tab) and not cuts_a_sum(tab)

  expect rows.size == books.lines.size
  for row, line in books.lines {
    payer = sheet.family(line.payer_id)?.name else panic("a payer is on the sheet")
    printed = rows[row].replace(" by what's left", "").replace(" as first split", "")
    expect printed.starts_with(line.name) and printed.contains(" {francs(line.amount)} ")
    expect printed.ends_with("{payer} {by_family(names, column => francs(line.cost_to(column)))}")
  }

  in_all = francs(books.total())
  expect totals(tab) == [
    "Share of the party {in_all} {by_family(names, column => francs(books.cost_to(column)))}",
    "Paid to shops, less refunds {in_all} {by_family(names, column => francs(books.paid_by(column)))}",
    "Repaid to other families {by_family(names, column => francs(books.handed_over_by(column)))}",
    "Balance {by_family(names, column => Currency.franc.format_signed(books.balances[column]))}",
  ]
}

test "a printout has the rows that were scrolled out of view" {
  set_time_limit(120s)
  rows = print(open_sheet(with_prizes(100)), a4_width)
  expect rows.size == 107 and rows[106].starts_with("Prize 100 ")
}

test "a refund's parts are printed, though their cells are buttons" {
  tab = open_tab("/")
  tab.set_printing(true)
  expect shares(tab)[5] == "−$1.50 −$1.50 −$1.50 −$1.50"
}
