// What people type in. Everything else on the page is worked out from this.
import json { Json }
import ./cells { Cell, Heads }
import ./money { Currency, Owed, Price }

// These keep the grid to a size that can be drawn, and a delivery's exact fractions within an Int.
pub const max_families = 40
pub const max_lines = 500

// Families, receipts and refunds all draw their ids from the sheet's one counter.
pub type Id = Int

pub data Family { key id: Id, name: Text, children: Heads = 1 }

// What an empty cell counts as.
pub type Basis = equal | children

// A purchase's cells, by family. A family with no entry has an empty cell.
pub data Split { basis: Basis = :equal, cells: Map<Id, Cell> = Map() }

pub fn Split.cell_for(self, family: Family) -> Cell {
  @cells.get(family.id) else :heads(if @basis is :children { family.children } else { 1 })
}

// A delivery lists the purchases that it brought, which come before it on the sheet.
pub type Kind = purchase(Split) | delivery(List<Id>)

pub data Refund { key id: Id, name: Text, amount: Price, received_by: Id }

pub data Receipt {
  key id: Id,
  name: Text,
  amount: Price,
  paid_by: Id,
  kind: Kind,
  refunds: List<Refund> = [],
}

// A refund that's more than is left isn't counted, so it doesn't use any up.
pub fn Receipt.left_to_refund(self) -> Int {
  var left: Int = @amount
  for refund in @refunds {
    if refund.amount <= left { left -= refund.amount }
  }

  left
}

// Money that one family hands to another, to settle up.
pub data Repayment { from: Id, to: Id, amount: Owed }

pub data Sheet {
  title: Text = "",
  currency: Currency = :dollar,
  families: List<Family> = [],
  receipts: List<Receipt> = [],
  repaid: List<Repayment> = [],
  // The repayments that were still to make when the last one was marked as paid.
  agreed: List<Repayment> = [],
  next_id: Id = 1,
}

pub Sheet is Json

pub fn Sheet.family(self, id: Id) -> read Family? {
  @families.first_where(family => family.id == id)
}

pub fn Sheet.receipt(self, id: Id) -> read Receipt? {
  @receipts.first_where(receipt => receipt.id == id)
}

pub fn Sheet.purchases(self) -> List<Receipt> {
  @receipts.filter(receipt => receipt.kind is :purchase(_))
}

pub fn Sheet.line_count(self) -> Int { @receipts.sum(receipt => 1 + receipt.refunds.size) }

// The column that a family has, counting from 0.
pub fn column_of(families: [Family], id: Id) -> Size? {
  claim if result is some(column) { column < families.size and families[column].id == id }
  claim (result is none) == every family in families { family.id != id }

  families.find_where(family => family.id == id)
}

// Reads a sheet that was saved or shared. That may have been written by hand, so this returns none
// unless it keeps to what the page's own edits do.
pub fn read(text: Str) -> Sheet? {
  sheet = try json.try_decode<Sheet>(text)
  if sheet.is_sound() { sheet } else { none }
}

pub fn Sheet.is_sound(self) -> Bool {
  ids = @families.map(family => family.id)
    + @receipts.flat_map(receipt => receipt.refunds.map(refund => refund.id) + [receipt.id])

  @families.size <= max_families
    and @line_count() <= max_lines
    and Set.of(ids).size == ids.size
    and ids.all(id => 0 < id < @next_id)
    and 0 < @next_id < Int.max_value() / 2
    and @repaid.all(
      repayment => @family(repayment.from) is not none and @family(repayment.to) is not none
    )
    and @repaid.sum(repayment => i128(repayment.amount)) <= money.max_owed / 2
}
