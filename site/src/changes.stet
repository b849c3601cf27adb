// Every way in which a sheet can be edited.
import unicode
import ./cells { Cell, Heads }
import ./money { Currency, Price }
import ./sheet {
  Basis, Family, Id, Kind, Receipt, Refund, Repayment, Sheet, Split, max_families, max_lines,
}

pub type Change =
  | replace(Sheet)
  | set_title(Text)
  | set_currency(Currency)
  | add_family(name: Text, children: Heads)
  | rename_family(Id, name: Text)
  | set_children(Id, Heads)
  | remove_family(Id)
  | add_purchase(name: Text, amount: Price, paid_by: Id, basis: Basis)
  | add_delivery(name: Text, amount: Price, paid_by: Id, brought: List<Id>)
  | add_refund(name: Text, amount: Price, received_by: Id, of: Id)
  | edit_line(Id, Detail)
  | remove_line(Id)
  | set_cell(purchase: Id, family: Id, cell: Cell?)
  | set_basis(purchase: Id, basis: Basis)
  | clear_cells(purchase: Id)
  | set_brought(delivery: Id, brought: List<Id>)
  // `plan` is all of the repayments that were suggested, including this one.
  | mark_paid(Repayment, plan: List<Repayment>)
  | unmark_paid(Repayment)

// What a receipt and a refund both have.
pub type Detail = name(Text) | amount(Price) | payer(Id)

// `gone` is for a change to something that has since been removed, as by another tab.
pub type Refusal =
  | no_name
  | name_taken
  | too_many_families
  | too_many_lines
  | family_has_paid
  | gone

pub fn Refusal.advice(self) -> Text {
  match self {
    :no_name => "That needs a name."
    :name_taken => "Another family already has that name."
    :too_many_families => "A sheet has room for {max_families} families."
    :too_many_lines => "A sheet has room for {max_lines} rows."
    :family_has_paid => "This family has paid or received money. Give its rows to another family, and unmark its repayments, before you remove it."
    :gone => "That's no longer on the sheet."
  }
}

// Returns the sheet with the change made.
pub fn apply(take sheet: Sheet, change: Change) -> Sheet fails Refusal {
  match change {
    :replace(replacement) => sheet = replacement
    :set_title(title) => sheet.title = unicode.trim(title)
    :set_currency(currency) => sheet.currency = currency
    :add_family(name, children) => add_family(edit sheet, name, children)
    :rename_family(id, name) => {
      new_name = family_name(name, id, sheet)
      sheet.families[family_column(id, sheet)].name = new_name
    }
    :set_children(id, children) => sheet.families[family_column(id, sheet)].children = children
    :remove_family(id) => remove_family(edit sheet, id)
    :add_purchase(name, amount, paid_by, basis) =>
      add_receipt(edit sheet, name, amount, paid_by, :purchase(Split { basis }))
    :add_delivery(name, amount, paid_by, brought) =>
      add_receipt(edit sheet, name, amount, paid_by, delivery_of(brought, sheet))
    :add_refund(name, amount, received_by, of) =>
      add_refund(edit sheet, name, amount, received_by, of)
    :edit_line(id, detail) => edit_line(edit sheet, id, detail)
    :remove_line(id) => remove_line(edit sheet, id)
    :set_cell(purchase, family, cell) => set_cell(edit sheet, purchase, family, cell)
    :set_basis(purchase, basis) => edit_split(edit sheet, purchase, split => split.basis = basis)
    :clear_cells(purchase) => edit_split(edit sheet, purchase, split => split.cells.clear())
    :set_brought(delivery, brought) => set_brought(edit sheet, delivery, brought)
    :mark_paid(repayment, plan) => mark_paid(edit sheet, repayment, plan)
    :unmark_paid(repayment) => unmark_paid(edit sheet, repayment)
  }

  sheet
}

fn new_id(edit sheet: Sheet) -> Id {
  sheet.next_id += 1
  sheet.next_id - 1
}

fn family_column(id: Id, sheet: Sheet) -> Size fails Refusal {
  sheet.families.find_where(family => family.id == id) else fail Refusal.gone
}

fn receipt_row(id: Id, sheet: Sheet) -> Size fails Refusal {
  sheet.receipts.find_where(receipt => receipt.id == id) else fail Refusal.gone
}

fn tidy_name(typed: Str) -> Text fails Refusal {
  name = unicode.trim(typed)
  if name.is_empty() { fail Refusal.no_name }
  name
}

// Two families with one name would make the repayments ambiguous.
fn family_name(typed: Str, id: Id, sheet: Sheet) -> Text fails Refusal {
  name = tidy_name(typed)
  key = unicode.name_key(name)
  if sheet.families.any(other => other.id != id and unicode.name_key(other.name) == key) {
    fail Refusal.name_taken
  }

  name
}

fn add_family(edit sheet: Sheet, name: Str, children: Heads) fails Refusal {
  if sheet.families.size >= max_families { fail Refusal.too_many_families }
  id = new_id(edit sheet)
  sheet.families.push(Family { id, name: family_name(name, id, sheet), children })
}

// A family can't go while it has paid or received money, since that would vanish with it.
fn remove_family(edit sheet: Sheet, id: Id) fails Refusal {
  has_paid = sheet.receipts.any(receipt => receipt.paid_by == id)
    or sheet.receipts.any(receipt => receipt.refunds.any(refund => refund.received_by == id))
    or sheet.repaid.any(repayment => repayment.from == id or repayment.to == id)
  if has_paid { fail Refusal.family_has_paid }

  sheet.families.remove(family_column(id, sheet))
  for edit receipt in sheet.receipts {
    if edit receipt.kind is :purchase(split) { split.cells.retain((family, _) => family != id) }
  }
}

fn new_line_id(edit sheet: Sheet, payer: Id) -> Id fails Refusal {
  if sheet.family(payer) is none { fail Refusal.gone }
  if sheet.line_count() >= max_lines { fail Refusal.too_many_lines }
  new_id(edit sheet)
}

fn add_receipt(edit sheet: Sheet, name: Str, amount: Price, paid_by: Id, take kind: Kind)
    fails Refusal {
  id = new_line_id(edit sheet, paid_by)
  sheet.receipts.push(Receipt { id, name: tidy_name(name), amount, paid_by, kind })
}

fn add_refund(edit sheet: Sheet, name: Str, amount: Price, received_by: Id, of: Id) fails Refusal {
  id = new_line_id(edit sheet, received_by)
  refund = Refund { id, name: tidy_name(name), amount, received_by }
  sheet.receipts[receipt_row(of, sheet)].refunds.push(refund)
}

fn edit_line(edit sheet: Sheet, id: Id, detail: Detail) fails Refusal {
  if detail is :payer(payer) and sheet.family(payer) is none { fail Refusal.gone }
  for edit receipt in sheet.receipts {
    if receipt.id == id {
      return set_detail(edit receipt.name, edit receipt.amount, edit receipt.paid_by, detail)
    }

    for edit refund in receipt.refunds {
      if refund.id == id {
        return set_detail(edit refund.name, edit refund.amount, edit refund.received_by, detail)
      }
    }
  }

  fail Refusal.gone
}

fn set_detail(edit name: Text, edit amount: Price, edit payer: Id, detail: Detail) fails Refusal {
  match detail {
    :name(typed) => name = tidy_name(typed)
    :amount(price) => amount = price
    :payer(id) => payer = id
  }
}

// A receipt takes its refunds with it, and leaves any delivery that brought it.
fn remove_line(edit sheet: Sheet, id: Id) {
  sheet.receipts.retain(receipt => receipt.id != id)
  for edit receipt in sheet.receipts {
    receipt.refunds.retain(refund => refund.id != id)
    if edit receipt.kind is :delivery(brought) { brought.retain(purchase => purchase != id) }
  }
}

fn edit_split(edit sheet: Sheet, purchase: Id, change: fn(edit Split)) fails Refusal {
  row = receipt_row(purchase, sheet)
  if edit sheet.receipts[row].kind is :purchase(split) { return change(edit split) }
  fail Refusal.gone
}

fn set_cell(edit sheet: Sheet, purchase: Id, family: Id, typed: Cell?) fails Refusal {
  if sheet.family(family) is none { fail Refusal.gone }
  edit_split(edit sheet, purchase, split => match typed {
    some(cell) => split.cells[family] = cell
    none => split.cells.retain((other, _) => other != family)
  })
}

fn delivery_of(brought: [Id], sheet: Sheet) -> Kind {
  :delivery(sheet.purchases().map(purchase => purchase.id).filter(id => brought.has(id)))
}

// A delivery has to come after all that it brought, so it may move down the sheet.
fn set_brought(edit sheet: Sheet, delivery: Id, brought: [Id]) fails Refusal {
  row = receipt_row(delivery, sheet)
  if sheet.receipts[row].kind is :purchase(_) { fail Refusal.gone }

  var moved = sheet.receipts.remove(row)
  moved.kind = delivery_of(brought, sheet)
  last_brought = sheet.receipts.find_last_where(receipt => brought.has(receipt.id)) else 0
  sheet.receipts.insert(
    if last_brought < row or sheet.receipts.is_empty() { row } else { last_brought + 1 },
    moved,
  )
}

fn mark_paid(edit sheet: Sheet, repayment: Repayment, plan: [Repayment]) fails Refusal {
  if not plan.has(repayment) { fail Refusal.gone }
  sheet.repaid.push(repayment)
  sheet.agreed = plan.filter(other => other != repayment)
}

fn unmark_paid(edit sheet: Sheet, repayment: Repayment) fails Refusal {
  sheet.repaid.remove(sheet.repaid.find(repayment) else fail Refusal.gone)
  sheet.agreed.push(repayment)
}
