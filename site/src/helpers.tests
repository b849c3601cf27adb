// Steps and questions that several page tests share.
import json
import test_tabs { BrowserTab, css, open_blank_tab, open_tab, role }
import ./changes { Change }
import ./links
import ./money { Currency, Price }
import ./sample
import ./sheet { Id, Payment, Repayment, Sheet, Spread }

const storage_key = "party-sheet"

// These families, with a child each, after some edits. Ids count from 1, in the order of adding.
pub fn sheet_of(names: [Text], edits: [Change]) -> Sheet {
  var made = Sheet {}
  for name in names { made = changes.apply(made, :add_family(name, 1)) }
  for change in edits { made = changes.apply(made, change) }
  made
}

pub const three: List<Text> = ["Ames", "Bell", "Cruz"]
pub const seven: List<Text> = three + ["Diaz", "Evans", "Fox", "Gray"]

pub fn crowd(count: Size) -> List<Text> { List.filled_by(count, column => "No. {column + 1}") }

pub fn payment(from: Id, to: Id, amount: Price, note: Str = "") -> Change {
  :record_payment(Payment { from, to, amount, note })
}

pub fn letting_off(from: Id, to: Id, amount: Price) -> Change {
  :let_off([Repayment { from, to, amount }])
}

// Ames pays for a hall that they all share, and then come the edits.
pub fn with_hall(names: [Text], hall: Price, edits: [Change] = []) -> Sheet {
  sheet_of(names, [Change.add_purchase("Hall", hall, 1, :equal)] + edits)
}

// Ames pays for the hall. Bell pays $45 for a cake and has $50 in its cell, so that isn't counted.
pub fn with_uncounted_cake(names: [Text], hall: Price) -> Sheet {
  edits: List<Change> = [
    :add_purchase("Hall", hall, 1, :equal),
    :add_purchase("Cake", 45_00, 2, :equal),
    :set_cell(names.size + 2, 2, some(:fixed(50_00))),
  ]
  sheet_of(names, edits)
}

// Puts this sum, or nearly, in each place that shows one: an amount, a share with a spare cent, a
// refund, a delivery, a cell's fixed sum and a payment. The totals come to several times as much.
pub fn with_sums_of(names: [Text], sum: Price, currency: Currency) -> Sheet {
  hall = names.size + 1
  edits: List<Change> = [
    :set_currency(currency),
    :add_purchase("The large hall at the Featherstonehaugh leisure centre", sum, 1, :equal),
    :set_cell(hall, 1, some(:percent(99_99))),
    :add_refund("Refund", sum - 1, 2, hall),
    :add_purchase("Cake", sum, 2, :equal),
    :set_cell(hall + 2, 3, some(:fixed(sum))),
    :add_delivery("Van", sum, 2, [hall + 2], :by_goods),
    payment(2, 3, sum),
  ]
  sheet_of(names, edits)
}

// Ames pays $60 for a cake and has $40 in its cell, and pays $9 for the van that brought it.
pub fn with_van(spread: Spread) -> Sheet {
  edits: List<Change> = [
    :add_purchase("Cake", 60_00, 1, :equal),
    :set_cell(4, 1, some(:fixed(40_00))),
    :add_delivery("Van", 9_00, 1, [4], spread),
  ]
  sheet_of(three, edits)
}

// The example, with this many more receipts.
pub fn with_prizes(count: Int) -> Sheet {
  var long = sample.party
  for number in 1..=count {
    long = changes.apply(long, :add_purchase("Prize {number}", 400, 1, :equal))
  }

  long
}

pub fn link_to(shared: Sheet) -> Text { "/#{links.prefix}{links.pack(shared)}" }

pub fn open_sheet(shown: Sheet) -> BrowserTab { open_tab(link_to(shown)) }

// Opens the page in a browser that has saved this text as its sheet.
pub fn open_stored(text: Str) -> BrowserTab {
  tab = open_blank_tab()
  tab.store(:local, storage_key, text)
  tab.visit("/")
  tab
}

pub fn open_touch_screen(width: Int, height: Int, address: Str = "/") -> BrowserTab {
  tab = open_blank_tab()
  tab.add_touch_screen()
  tab.resize(width, height)
  tab.visit(address)
  tab
}

// Presses Share, and returns the address that its link leads to.
pub fn shared_link(tab: BrowserTab) -> Text {
  tab.click("Share")
  link = tab.copied() else panic("Share copies a link")
  "/#{link.cut('#').1 else panic("the sheet comes after a #")}"
}

// Downloads the CSV file, and returns its lines. One with a negative figure has every field quoted.
pub fn csv_lines(tab: BrowserTab) -> List<Text> {
  pick_for_sheet(tab, "Download as CSV")
  file = tab.downloads().last() else panic("the menu downloads a file")
  file.text().lines().map(line => "{line}")
}

// Every share in the grid, a row at a time.
pub fn shares(tab: BrowserTab) -> List<Text> {
  var rows = List<Text>()
  for row in tab.texts(css(".resolved")).chunks(tab.count(css(".family-heading"))) {
    rows.push(row.join(" "))
  }

  rows
}

// Whether any sum is wider than its box, or a box that holds one is wider than the page.
pub fn cuts_a_sum(tab: BrowserTab) -> Bool {
  tab.overflows_horizontally(
    css(
      "html, tr.line, td.numeric, .line-amount input, .cell, .cell input, .resolved, .problem p, .bar, .settle, .settle label, .dealings li, .balances, .words, .statement, .statement li, dialog, dialog :is(fieldset, select)"
    )
  )
}

pub fn totals(tab: BrowserTab) -> List<Text> { tab.texts(css(".totals")) }

pub fn standings(tab: BrowserTab) -> List<Text> { tab.texts(css(".standing .words")) }

// Types in one of the grid's fields, and presses Enter.
pub fn enter(tab: BrowserTab, field: Str, text: Str) {
  tab.type(field, text)
  tab.press("enter")
}

pub fn problems(tab: BrowserTab) -> List<Text> { tab.texts(css(".problem")) }

pub fn notices(tab: BrowserTab) -> Text { tab.texts(css(".toast")).join(" ") }

pub fn repayments(tab: BrowserTab) -> List<Text> {
  List.filled_by(
    tab.count(css(".settle ul li")),
    i => tab.name_of(css(".settle li:nth-child({i + 1}) input")),
  )
}

pub fn also_on_record(tab: BrowserTab) -> List<Text> { tab.texts(css(".dealings li > span")) }

pub fn fill_payment(tab: BrowserTab, from: Str, to: Str, amount: Str, note: Str = "") {
  tab.click("Record a payment")
  tab.type("Who paid", from)
  tab.type("Who was paid", to)
  tab.type("How much", amount)
  tab.type("Note (optional)", note)
}

pub fn record_payment(tab: BrowserTab, from: Str, to: Str, amount: Str, note: Str = "") {
  fill_payment(tab, from, to, amount, note: note)
  tab.click("Record the payment")
}

// The headings and the items of a family's statement.
pub fn statement_of(tab: BrowserTab, family: Str) -> List<Text> {
  tab.click(css("[role=tab]", showing: family))
  tab.texts(css(".statement h4, .statement li"))
}

pub fn add_receipt(tab: BrowserTab, name: Str, amount: Str, payer: Str) {
  tab.type(role(:field, "New receipt"), name)
  tab.type("Amount", amount)
  tab.type("Paid by", payer)
  tab.click("Add receipt")
}

pub fn pick(tab: BrowserTab, line: Str, item: Str) {
  tab.click("{line}: More")
  tab.click(css("[role^=menuitem]", text: item))
}

pub fn add_refund(tab: BrowserTab, receipt: Str, amount: Str) {
  pick(tab, receipt, "Add a refund…")
  tab.type(css("#new-refund-amount"), amount)
  tab.click("Add the refund")
}

pub fn add_family(tab: BrowserTab, name: Str, children: Str) {
  tab.type("New family", name)
  tab.type("Children", children)
  tab.press("enter")
}

pub fn pick_for_sheet(tab: BrowserTab, item: Str) {
  tab.click("Sheet menu")
  tab.click(role(:menuitem, item))
}

// The sheet that a reload would show.
pub fn saved_sheet(tab: BrowserTab) -> Sheet {
  text = tab.stored(:local, storage_key) else return sample.party
  sheet.read(text) else panic("the page only saves sheets that it can read")
}

// Saves a sheet as another tab would.
pub fn save_from_elsewhere(tab: BrowserTab, theirs: Sheet, is_heard: Bool = true) {
  tab.store(:local, storage_key, json.encode(theirs), is_heard: is_heard)
}
