// The edits that add, alter and remove a family.
part of changes

fn add_family(edit sheet: Sheet, name: Str, children: Heads) fails Refusal {
  claim if succeeds and (old sheet).is_sound() { sheet.is_sound() }

  if sheet.families.size >= max_families { fail Refusal.too_many_families }
  id = new_id(edit sheet)
  sheet.families.push(Family { id, name: family_name(name, id, sheet), children })
}

fn rename_family(edit sheet: Sheet, id: Id, name: Str) fails Refusal {
  claim if succeeds and (old sheet).is_sound() { sheet.is_sound() }

  new_name = family_name(name, id, sheet)
  sheet.families[family_column(id, sheet)].name = new_name
}

// Two families with one name would make the repayments ambiguous.
fn family_name(typed: Str, id: Id, sheet: Sheet) -> Text fails Refusal {
  name = tidy_name(typed)
  key = unicode.name_key(name)
  if sheet.families.any(other => other.id != id and unicode.name_key(other.name) == key) {
    fail Refusal.name_taken
  }

  name
}

fn set_children(edit sheet: Sheet, id: Id, children: Heads) fails Refusal {
  claim if succeeds and (old sheet).is_sound() { sheet.is_sound() }

  sheet.families[family_column(id, sheet)].children = children
}

// A family can't go while it has paid or received money, since that would vanish with it.
fn remove_family(edit sheet: Sheet, id: Id) fails Refusal {
  claim if succeeds and (old sheet).is_sound() { sheet.is_sound() }
  claim if succeeds { keeps_exemptions(old sheet, sheet, :remove_family(id)) }
  claim if succeeds { keeps_spreads(old sheet, sheet, :remove_family(id)) }

  if has_paid(id, sheet) { fail Refusal.family_has_paid }
  if has_dealings(id, sheet) { fail Refusal.family_on_record }

  column = family_column(id, sheet)
  sheet.families.remove(column)
  spec before = sheet
  for at, edit receipt in sheet.receipts {
    invariant is_part_done(before, sheet, at, (was, now) => has_lost_cell(was, now, id))

    if edit receipt.kind is :purchase(split) { split.cells.retain((family, _) => family != id) }
  }

  proof sound_without_family(old sheet, before, sheet, column)
}

fn has_paid(id: Id, sheet: Sheet) -> Bool {
  sheet.receipts.any(receipt => receipt.paid_by == id)
    or sheet.receipts.any(receipt => receipt.refunds.any(refund => refund.received_by == id))
    or sheet.repaid.any(repayment => repayment.involves(id))
}

fn has_dealings(id: Id, sheet: Sheet) -> Bool {
  sheet.dealings.any(dealing => dealing.repayment().involves(id))
}
