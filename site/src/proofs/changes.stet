// Why a sheet stays sound when something is taken out of it or moved.
part of changes

// Whether only the receipts above `at` have changed, and each in the way that's described.
spec fn is_part_done(
  before: Sheet,
  after: Sheet,
  at: Int,
  is_done: fn(Receipt, Receipt) -> Bool,
) -> Bool {
  identical(after, Sheet { ..before, receipts: after.receipts })
    and after.receipts.size == before.receipts.size
    and every row, now in after.receipts {
      if row < at {
        is_done(before.receipts[row], now)
      } else {
        identical(now, before.receipts[row])
      }
    }
}

spec fn has_lost_cell(was: Receipt, now: Receipt, id: Id) -> Bool {
  identical(now, Receipt { ..was, kind: now.kind }) and match (was.kind, now.kind) {
    (:purchase(before), :purchase(after)) => every family: Id {
      after.cells.get(family) == if family == id { none } else { before.cells.get(family) }
    }
    else => was.kind == now.kind
  }
}

spec fn has_lost_line(was: Receipt, now: Receipt, id: Id) -> Bool {
  refunds = was.refunds.filter(refund => refund.id != id)
  identical(now, Receipt { ..was, kind: now.kind, refunds }) and match (was.kind, now.kind) {
    (:delivery(before), :delivery(after)) => every other in after {
      other != id and before.has(other)
    }
    else => identical(was.kind, now.kind)
  }
}

proof fn sound_without_family(first: Sheet, before: Sheet, after: Sheet, column: Int) {
  require 0 <= column < first.families.size

  spec id = first.families[column].id

  require identical(before, Sheet { ..first, families: before.families })
  require identical(before.families, first.families.without(column))
  require not has_paid(id, first) and not has_dealings(id, first)
  require is_part_done(
    before,
    after,
    before.receipts.size,
    (was, now) => has_lost_cell(was, now, id),
  )

  claim if first.is_sound() { after.is_sound() }

  if not first.is_sound() { return }
  prove share_no_ids(after.receipts)
  prove after.receipts.all(receipt => receipt.is_sound(after.families, after.next_id))
  prove after.line_count() <= max_lines
  prove follow_their_goods(after.receipts)
}

proof fn sound_without_line(first: Sheet, before: Sheet, after: Sheet, id: Id) {
  require identical(before, Sheet { ..first, receipts: before.receipts })
  require identical(before.receipts, first.receipts.filter(receipt => receipt.id != id))
  require is_part_done(
    before,
    after,
    before.receipts.size,
    (was, now) => has_lost_line(was, now, id),
  )
  require after.line_count() <= before.line_count()
  claim if first.is_sound() { after.is_sound() }

  if not first.is_sound() { return }
  prove share_no_ids(before.receipts) and follow_their_goods(first.receipts)
  prove every later, receipt in before.receipts {
    every earlier in 0..later { not before.receipts[earlier].has_brought(receipt.id) }
  }

  prove every receipt in before.receipts { receipt.is_sound(first.families, first.next_id) }
  prove every row, receipt in after.receipts {
    receipt.is_sound(first.families, first.next_id)
  } by {
    sound_without_refund(before.receipts[row], receipt, id, first)
  }

  prove share_no_ids(after.receipts)
  prove after.receipts.all(receipt => receipt.is_sound(after.families, after.next_id))
  prove after.line_count() <= max_lines
  prove every other: Id {
    if other != id and has_purchase(first.receipts, other) { has_purchase(after.receipts, other) }
  }

  prove after.receipts.all(receipt => receipt.lists_only_purchases(after.receipts))
  prove follow_their_goods(after.receipts)
}

proof fn sound_without_refund(was: Receipt, now: Receipt, id: Id, sheet: Sheet) {
  require has_lost_line(was, now, id) and was.is_sound(sheet.families, sheet.next_id)
  claim now.is_sound(sheet.families, sheet.next_id)
}

proof fn sound_after_moving(before: Sheet, after: Sheet, row: Int, place: Int, moved: Receipt) {
  require 0 <= row <= place < before.receipts.size

  spec others = before.receipts.without(row)

  require identical(after, Sheet { ..before, receipts: after.receipts })
  require identical(after.receipts, others[..place] + [moved] + others[place..])
  require identical(moved, Receipt { ..before.receipts[row], kind: moved.kind })
  require before.receipts[row].kind is :delivery(_) and moved.kind is :delivery(_)
  require moved.lists_only_purchases(others)
  require every below in place..others.size { not moved.has_brought(others[below].id) }

  claim if before.is_sound() { after.is_sound() }

  if not before.is_sound() { return }
  prove every other in others { not other.has_brought(moved.id) }
  prove follow_their_goods(others)
  prove share_no_ids(after.receipts)
  prove after.receipts.all(receipt => receipt.is_sound(after.families, after.next_id))
  prove after.line_count() <= max_lines
  prove every other: Id {
    if has_purchase(before.receipts, other) { has_purchase(after.receipts, other) }
  }

  prove after.receipts.all(receipt => receipt.lists_only_purchases(after.receipts))
  prove follow_their_goods(after.receipts)
}
