// Makes sheets for tests, by editing the example in generated ways.
import ./cells { Cell, Heads }
import ./changes { Change }
import ./ledger { Ledger }
import ./sample
import ./sheet { Basis, Payment, Sheet, Spread }

// Few ids and modest prices make the edits meet, and make most rows add up.
pub type Pick = Int where 0 <= it <= 7
pub type SmallPrice = Int where 1 <= it <= 20_000

// A change that picks its families and rows by position, so that it suits any sheet.
pub type Edit =
  | family(Heads)
  | rename(Pick, Text)
  | children(Pick, Pick)
  | purchase(SmallPrice, Pick, Basis)
  | delivery(SmallPrice, Pick, List<Pick>, Spread)
  | refund(SmallPrice, Pick, Pick)
  | cell(Pick, Pick, Cell?)
  | reprice(Pick, SmallPrice)
  | bring(Pick, List<Pick>)
  | spread(Pick, Spread)
  | drop_line(Pick)
  | drop_family(Pick)
  | tick(Pick)
  | untick(Pick)
  | pay_any(Pick, Pick, SmallPrice)
  | pay_toward(Pick, SmallPrice)
  | let_off(Pick)
  | drop_dealing(Pick)

fn change_for(drawn: Edit, sheet: Sheet) -> Change? {
  if sheet.families.is_empty() or sheet.receipts.is_empty() { return none }
  family = List.filled_by(8, pick => sheet.families[pick % sheet.families.size].id)
  receipt = List.filled_by(8, pick => sheet.receipts[pick % sheet.receipts.size].id)
  plan = Ledger(sheet).repayments_due()
  match drawn {
    :family(children) => :add_family("Family {sheet.next_id}", children)
    :rename(column, name) => :rename_family(family[column], name)
    :children(column, count) => :set_children(family[column], count)
    :purchase(amount, payer, basis) => :add_purchase("Hats", amount, family[payer], basis)
    :delivery(amount, payer, picks, spread) =>
      :add_delivery("Van", amount, family[payer], picks.map(pick => receipt[pick]), spread)
    :refund(amount, payer, of) => :add_refund("Return", amount, family[payer], receipt[of])
    :cell(row, column, cell) => :set_cell(receipt[row], family[column], cell)
    :reprice(row, amount) => :edit_line(receipt[row], :amount(amount))
    :bring(row, picks) => :set_brought(receipt[row], picks.map(pick => receipt[pick]))
    :spread(row, spread) => :set_spread(receipt[row], spread)
    :drop_line(row) => :remove_line(receipt[row])
    :drop_family(column) => :remove_family(family[column])
    :tick(pick) => :tick(try plan.get(pick), plan)
    :untick(pick) => :untick(try sheet.repaid.get(pick))
    :pay_any(from, to, amount) =>
      :record_payment(Payment { from: family[from], to: family[to], amount, note: "Cash" })
    :pay_toward(pick, amount) => {
      open = try plan.get(pick % 3)
      :record_payment(Payment { from: open.from, to: open.to, amount })
    }
    :let_off(pick) => :let_off([try plan.get(pick % 3)])
    :drop_dealing(pick) => :remove_dealing(pick)
  }
}

pub fn edited(edits: [Edit]) -> Sheet {
  var sheet = sample.party
  for drawn in edits {
    change = change_for(drawn, sheet) else continue
    sheet = changes.apply(sheet, change) catch _ { continue }
  }

  sheet
}
