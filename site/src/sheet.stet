// What people type in. Everything else on the page is worked out from this.
import ./cells { Cell, Heads }
import ./money { Currency, Owed, Price }

// Families, receipts and refunds all draw their ids from the sheet's one counter.
pub type Id = Int

pub data Family { key id: Id, name: Text, children: Heads = 1 }

// What an empty cell counts as.
pub type Basis = equal | children

// A purchase's cells, by family. A family with no entry has an empty cell.
pub data Split { basis: Basis = :equal, cells: Map<Id, Cell> = Map() }

pub fn Split.cell_for(self, family: Family) -> Cell {
  @cells.get(family.id) else :heads(if @basis is :children { family.children } else { 1 })
}

// A delivery lists the purchases that it brought, which come before it on the sheet.
pub type Kind = purchase(Split) | delivery(List<Id>)

pub data Refund { key id: Id, name: Text, amount: Price, received_by: Id }

pub data Receipt {
  key id: Id,
  name: Text,
  amount: Price,
  paid_by: Id,
  kind: Kind,
  refunds: List<Refund> = [],
}

// Money that one family hands to another, to settle up.
pub data Repayment { from: Id, to: Id, amount: Owed }

pub data Sheet {
  title: Text = "",
  currency: Currency = :dollar,
  families: List<Family> = [],
  receipts: List<Receipt> = [],
  repaid: List<Repayment> = [],
  // The repayments that were still to make when the last one was marked as paid.
  agreed: List<Repayment> = [],
}

// The column that a family has, counting from 0.
pub fn column_of(families: [Family], id: Id) -> Size? {
  claim if result is some(column) { column < families.size and families[column].id == id }
  claim (result is none) == every family in families { family.id != id }

  families.find_where(family => family.id == id)
}
