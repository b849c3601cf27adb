// What people type in. Everything else on the page is worked out from this.
import json { Json }
import unicode
import ./cells { Cell, Heads }
import ./money { Currency, Owed, Price }

// These keep the grid to a size that can be drawn, and a delivery's exact fractions within an Int.
pub const max_families = 40
pub const max_lines = 500

// Everything on record is drawn too. This lets the most families settle up 25 times over.
pub const max_on_record = 1_000

pub const max_note_characters = 60

// Only a sheet that was written by hand could come near these. They keep its sums within an Int.
pub const max_id = Int.max_value() / 2 - 1
pub const max_ticked = money.max_owed / 2

// Families, receipts and refunds all draw their ids from the sheet's one counter.
pub type Id = Int

pub data Family { key id: Id, name: Text, children: Heads = 1 }

// What an empty cell counts as.
pub type Basis = equal | children

// A purchase's cells, by family. A family with no entry has an empty cell.
pub data Split { basis: Basis = :equal, cells: Map<Id, Cell> = Map() }

pub fn Split.cell_for(self, family: Family) -> Cell {
  claim match (@cells.get(family.id), @basis) {
    (some(typed), _) => result == typed
    (none, :equal) => result == :heads(1)
    (none, :children) => result == :heads(family.children)
  }

  @cells.get(family.id) else :heads(if @basis is :children { family.children } else { 1 })
}

// A delivery lists the purchases that it brought, which come before it on the sheet.
pub type Kind = purchase(Split) | delivery(List<Id>)

// How a delivery's charge is divided: by each family's share of the goods, or in equal parts.
pub type Spread = by_goods | equal

pub data Refund { key id: Id, name: Text, amount: Price, received_by: Id }

pub data Receipt {
  key id: Id,
  name: Text,
  amount: Price,
  paid_by: Id,
  kind: Kind,
  // Only a delivery uses this. It's outside `kind` so that old sheets and links read as they are.
  spread: Spread = :by_goods,
  refunds: List<Refund> = [],
}

// A refund that's more than is left isn't counted, so it doesn't use any up.
pub fn Receipt.left_to_refund(self) -> Int {
  var left: Int = @amount
  for refund in @refunds {
    if refund.amount <= left { left -= refund.amount }
  }

  left
}

// Money that one family hands to another, to settle up.
pub data Repayment { from: Id, to: Id, amount: Owed }

// What making the repayment does to a family's balance.
pub spec fn Repayment.effect(self, family: Id) -> Int {
  @amount * (Int(family == @from) - Int(family == @to))
}

// Any sum that one family has handed to another, whether or not it was asked to.
pub data Payment { from: Id, to: Id, amount: Price, note: Text = "" }

// What's on record between two families, other than a ticked repayment. A let-off holds the
// repayment that was given up.
pub type Dealing = payment(Payment) | let_off(Repayment)

// The repayment that it stands for.
pub fn Dealing.repayment(self) -> Repayment {
  match self {
    :payment(paid) => Repayment { from: paid.from, to: paid.to, amount: paid.amount }
    :let_off(given_up) => given_up
  }
}

pub fn Dealing.note(self) -> Str {
  match self {
    :payment(paid) => paid.note
    :let_off(_) => ""
  }
}

pub data Sheet {
  title: Text = "",
  currency: Currency = :dollar,
  families: List<Family> = [],
  receipts: List<Receipt> = [],
  // The repayments that have been ticked, and nothing else. Saved sheets and links have this name.
  repaid: List<Repayment> = [],
  // These are oldest first.
  dealings: List<Dealing> = [],
  // The repayments that were still to make when one was last paid, part paid or let off.
  agreed: List<Repayment> = [],
  next_id: Id = 1,
}

pub Sheet is Json

pub fn Sheet.family(self, id: Id) -> read Family? {
  @families.first_where(family => family.id == id)
}

pub fn Sheet.receipt(self, id: Id) -> read Receipt? {
  @receipts.first_where(receipt => receipt.id == id)
}

pub fn Sheet.purchases(self) -> List<Receipt> {
  @receipts.filter(receipt => receipt.kind is :purchase(_))
}

pub fn Sheet.line_count(self) -> i128 { @receipts.sum(receipt => i128(1 + receipt.refunds.size)) }

pub fn Sheet.total_ticked(self) -> i128 { @repaid.sum(repayment => i128(repayment.amount)) }

pub fn Sheet.record_count(self) -> Int { @repaid.size + @dealings.size }

// The column that a family has, counting from 0.
pub fn column_of(families: [Family], id: Id) -> Size? {
  claim if result is some(column) { column < families.size and families[column].id == id }
  claim (result is none) == every family in families { family.id != id }

  families.find_where(family => family.id == id)
}

// Reads a sheet that was saved or shared. That may have been written by hand, so this returns none
// unless it keeps to what the page's own edits do.
pub fn read(text: Str) -> Sheet? {
  claim if result is some(sheet) { sheet.is_sound() }

  sheet = try json.try_decode<Sheet>(text)
  if sheet.is_sound() { sheet } else { none }
}

// What the rest of the page relies on. `agreed` can hold anything, since the ledger checks it.
pub fn Sheet.is_sound(self) -> Bool {
  @families.size <= max_families
    and @line_count() <= max_lines
    and @record_count() <= max_on_record
    and 0 < @next_id <= max_id
    and are_told_apart(@families, @next_id)
    and @receipts.all(receipt => receipt.is_sound(@families, @next_id))
    and share_no_ids(@receipts)
    and follow_their_goods(@receipts)
    and @repaid.all(repayment => repayment.is_between(@families))
    and @total_ticked() <= max_ticked
    and @dealings.all(dealing => dealing.is_sound(@families))
}

pub fn is_family(id: Id, families: [Family]) -> Bool { families.any(family => family.id == id) }

pub fn is_name(text: Str) -> Bool { not unicode.trim(text).is_empty() }

// Two families with one name would make the repayments ambiguous.
pub fn are_told_apart(families: [Family], next_id: Id) -> Bool {
  every later, family in families {
    is_name(family.name) and 0 < family.id < next_id and every earlier in 0..later {
      families[earlier].id != family.id
        and unicode.name_key(families[earlier].name) != unicode.name_key(family.name)
    }
  }
}

pub fn Receipt.is_sound(self, families: [Family], next_id: Id) -> Bool {
  is_sound_line(@id, @name, @paid_by, families, next_id)
    and (every later, refund in @refunds {
      is_sound_line(refund.id, refund.name, refund.received_by, families, next_id)
        and refund.id != @id
        and every earlier in 0..later { @refunds[earlier].id != refund.id }
    })
    and match @kind {
      :purchase(split) => every id, _ in split.cells { is_family(id, families) }
      :delivery(_) => true
    }
}

fn is_sound_line(id: Id, name: Str, payer: Id, families: [Family], next_id: Id) -> Bool {
  0 < id < next_id and not is_family(id, families) and is_name(name) and is_family(payer, families)
}

// Whether this is the id of the receipt, or of one of its refunds.
pub fn Receipt.has_line(self, id: Id) -> Bool {
  @id == id or @refunds.any(refund => refund.id == id)
}

pub fn share_no_ids(receipts: [Receipt]) -> Bool {
  every later, receipt in receipts {
    every earlier in 0..later { are_apart(receipts[earlier], receipt) }
  }
}

pub fn are_apart(one: Receipt, other: Receipt) -> Bool {
  not one.has_line(other.id) and other.refunds.all(refund => not one.has_line(refund.id))
}

// Whether each delivery only lists purchases, and is below all of them.
pub fn follow_their_goods(receipts: [Receipt]) -> Bool {
  receipts.all(receipt => receipt.lists_only_purchases(receipts))
    and every later, receipt in receipts {
      every earlier in 0..later { not receipts[earlier].has_brought(receipt.id) }
    }
}

pub fn Receipt.lists_only_purchases(self, receipts: [Receipt]) -> Bool {
  if @kind is :delivery(brought) { brought.all(id => has_purchase(receipts, id)) } else { true }
}

pub fn Receipt.has_brought(self, id: Id) -> Bool { @kind is :delivery(brought) and brought.has(id) }

pub fn has_purchase(receipts: [Receipt], id: Id) -> Bool {
  receipts.any(receipt => receipt.id == id and receipt.kind is :purchase(_))
}

pub fn Repayment.is_between(self, families: [Family]) -> Bool {
  @from != @to and is_family(@from, families) and is_family(@to, families)
}

pub fn Repayment.involves(self, family: Id) -> Bool { @from == family or @to == family }

// Whether `paid` is part or all of this repayment.
pub fn Repayment.covers(self, paid: Repayment) -> Bool {
  @from == paid.from and @to == paid.to and @amount >= paid.amount
}

pub fn Dealing.is_sound(self, families: [Family]) -> Bool {
  @repayment().is_between(families)
    and if self is :payment(paid) { is_note(paid.note) } else { true }
}

pub fn is_note(text: Str) -> Bool { unicode.grapheme_count(text) <= max_note_characters }
