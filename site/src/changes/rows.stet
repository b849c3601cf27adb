// The edits of the grid's rows: purchases and their cells, deliveries and refunds.
part of changes

fn receipt_row(id: Id, sheet: Sheet) -> Size fails Refusal {
  sheet.receipts.find_where(receipt => receipt.id == id) else fail Refusal.gone
}

fn new_line_id(edit sheet: Sheet, payer: Id) -> Id fails Refusal {
  if sheet.family(payer) is none { fail Refusal.gone }
  if sheet.line_count() >= max_lines { fail Refusal.too_many_lines }
  new_id(edit sheet)
}

fn add_receipt(
  edit sheet: Sheet,
  name: Str,
  amount: Price,
  paid_by: Id,
  take kind: Kind,
  spread: Spread = :by_goods,
) fails Refusal {
  proved require match kind {
    :purchase(split) => split.cells.is_empty()
    :delivery(brought) => every id in brought { has_purchase(sheet.receipts, id) }
  }

  claim if succeeds and (old sheet).is_sound() { sheet.is_sound() }

  id = new_line_id(edit sheet, paid_by)
  sheet.receipts.push(Receipt { id, name: tidy_name(name), amount, paid_by, kind, spread })
}

fn add_refund(edit sheet: Sheet, name: Str, amount: Price, received_by: Id, of: Id) fails Refusal {
  claim if succeeds and (old sheet).is_sound() { sheet.is_sound() }

  id = new_line_id(edit sheet, received_by)
  refund = Refund { id, name: tidy_name(name), amount, received_by }
  row = receipt_row(of, sheet)
  sheet.receipts[row].refunds.push(refund)

  // The new id is in no other receipt, so this one is still apart from them.
  prove if (old sheet).is_sound() {
    every at, other in sheet.receipts { at == row or not other.has_line(id) }
  }

  prove if (old sheet).is_sound() {
    every at, other in sheet.receipts {
      at == row
        or if at < row {
          are_apart(other, sheet.receipts[row])
        } else {
          are_apart(sheet.receipts[row], other)
        }
    }
  }

  prove if (old sheet).is_sound() {
    share_no_ids(sheet.receipts) and follow_their_goods(sheet.receipts)
  }
}

fn edit_line(edit sheet: Sheet, id: Id, detail: Detail) fails Refusal {
  claim if succeeds and (old sheet).is_sound() { sheet.is_sound() }

  if detail is :payer(payer) and sheet.family(payer) is none { fail Refusal.gone }
  for edit receipt in sheet.receipts {
    if receipt.id == id {
      return set_detail(edit receipt.name, edit receipt.amount, edit receipt.paid_by, detail)
    }

    for edit refund in receipt.refunds {
      if refund.id == id {
        return set_detail(edit refund.name, edit refund.amount, edit refund.received_by, detail)
      }
    }
  }

  fail Refusal.gone
}

fn set_detail(edit name: Text, edit amount: Price, edit payer: Id, detail: Detail) fails Refusal {
  match detail {
    :name(typed) => name = tidy_name(typed)
    :amount(price) => amount = price
    :payer(id) => payer = id
  }
}

// A receipt takes its refunds with it, and leaves any delivery that brought it.
fn remove_line(edit sheet: Sheet, id: Id) {
  claim if (old sheet).is_sound() { sheet.is_sound() }
  claim keeps_exemptions(old sheet, sheet, :remove_line(id))
  claim keeps_spreads(old sheet, sheet, :remove_line(id))

  sheet.receipts.retain(receipt => receipt.id != id)
  spec before = sheet
  for at, edit receipt in sheet.receipts {
    // The receipts so far have lost every mention of the line, and nothing else.
    invariant is_part_done(before, sheet, at, (was, now) => has_lost_line(was, now, id))
    invariant sheet.line_count() <= before.line_count()

    receipt.refunds.retain(refund => refund.id != id)
    if edit receipt.kind is :delivery(brought) { brought.retain(purchase => purchase != id) }
  }

  proof sound_without_line(old sheet, before, sheet, id)
}

fn edit_split(edit sheet: Sheet, purchase: Id, change: fn(edit Split)) fails Refusal {
  row = receipt_row(purchase, sheet)
  if edit sheet.receipts[row].kind is :purchase(split) { return change(edit split) }
  fail Refusal.gone
}

fn set_basis(edit sheet: Sheet, purchase: Id, basis: Basis) fails Refusal {
  claim if succeeds and (old sheet).is_sound() { sheet.is_sound() }

  edit_split(edit sheet, purchase, split => split.basis = basis)
}

fn clear_cells(edit sheet: Sheet, purchase: Id) fails Refusal {
  claim if succeeds and (old sheet).is_sound() { sheet.is_sound() }

  edit_split(edit sheet, purchase, split => split.cells.clear())
}

fn set_cell(edit sheet: Sheet, purchase: Id, family: Id, typed: Cell?) fails Refusal {
  claim if succeeds and (old sheet).is_sound() { sheet.is_sound() }

  if sheet.family(family) is none { fail Refusal.gone }
  edit_split(edit sheet, purchase, split => match typed {
    some(cell) => split.cells[family] = cell
    none => split.cells.retain((other, _) => other != family)
  })
}

fn delivery_of(brought: [Id], sheet: Sheet) -> Kind {
  :delivery(sheet.purchases().map(purchase => purchase.id).filter(id => brought.has(id)))
}

// A delivery has to come after all that it brought, so it may move down the sheet.
fn set_brought(edit sheet: Sheet, delivery: Id, brought: [Id]) fails Refusal {
  claim if succeeds and (old sheet).is_sound() { sheet.is_sound() }

  row = receipt_row(delivery, sheet)
  if sheet.receipts[row].kind is :purchase(_) { fail Refusal.gone }

  var moved = sheet.receipts.remove(row)
  moved.kind = delivery_of(brought, sheet)
  last_brought = sheet.receipts.find_last_where(receipt => brought.has(receipt.id))
  place = if last_brought is some(last) { max(row, last + 1) } else { row }
  sheet.receipts.insert(place, moved)
  proof sound_after_moving(old sheet, sheet, row, place, sheet.receipts[place])
}

fn set_spread(edit sheet: Sheet, delivery: Id, spread: Spread) fails Refusal {
  claim if succeeds and (old sheet).is_sound() { sheet.is_sound() }

  row = receipt_row(delivery, sheet)
  if sheet.receipts[row].kind is :purchase(_) { fail Refusal.gone }
  sheet.receipts[row].spread = spread
}
