// What the checklist promises a parent, from the sheet to the boxes and back. None of this runs.
import ../changes
import ../ledger { Ledger, are_the_same }
import ../settling { Transfer, rest_still_settles }
import ../sheet { Family, Repayment, Sheet, max_on_record, max_ticked }
import ../summary { Checkbox, checklist, repayments_in }

// The boxes that aren't ticked come to just what each family owes, or is owed.
pub proof fn open_boxes_settle_everything(sheet: Sheet, books: Ledger, boxes: [Checkbox]) {
  require sheet.is_sound()
    and identical(books, Ledger(sheet))
    and identical(boxes, checklist(books, sheet))
  claim every column, family in sheet.families {
    books.balances[column]
        + repayments_in(boxes, false).sum(repayment => repayment.effect(family.id))
      == 0
  }

  prove every column, family in sheet.families {
    books.balances[column]
        + repayments_in(boxes, false).sum(repayment => repayment.effect(family.id))
      == 0
  } by {
    have_one_effect(books.plan, books.repayments_due(), sheet.families, column)
    permutation_sum(
      repayments_in(boxes, false),
      books.repayments_due(),
      repayment => repayment.effect(family.id),
    )
  }
}

// Any open box can be ticked, unless the record is full.
pub proof fn open_box_can_be_ticked(sheet: Sheet, books: Ledger, box: Checkbox) {
  require sheet.is_sound() and identical(books, Ledger(sheet))
  require checklist(books, sheet).has(box) and not box.is_ticked
  require sheet.record_count() < max_on_record
  require sheet.total_ticked() + box.repayment.amount <= max_ticked
  claim changes.apply(sheet, box.change_to(true, books)).repaid == sheet.repaid + [box.repayment]

  prove repayments_in(checklist(books, sheet), false).has(box.repayment)
  prove books.repayments_due().has(box.repayment)
}

// Ticking a box moves its two families' balances by its sum, and leaves all the other repayments.
pub proof fn ticking_alters_nothing_else(
  sheet: Sheet,
  box: Checkbox,
  before: Ledger,
  ticked: Sheet,
  after: Ledger,
) {
  require sheet.is_sound() and identical(before, Ledger(sheet))
  require changes.apply(sheet, box.change_to(true, before)) returns changed
    and identical(changed, ticked)
  require identical(after, Ledger(ticked))
  claim every column, family in sheet.families {
    after.balances[column] == before.balances[column] + box.repayment.effect(family.id)
  }

  claim changes.is_one_fewer(after.repayments_due(), before.repayments_due(), box.repayment)

  at = before.repayments_due().find(box.repayment) else return
  prove ticked.is_sound()
  prove identical(after.lines, before.lines)
  prove every column, family in sheet.families {
    after.balances[column] == before.balances[column] + box.repayment.effect(family.id)
  } by {
    have_one_effect(before.ticked, sheet.repaid, sheet.families, column)
    have_one_effect(after.ticked, ticked.repaid, sheet.families, column)
  }

  rest_still_settles(before.plan, at, before.balances, after.balances)
  prove are_the_same(before.plan.without(at), ticked.agreed, sheet.families)
  prove after.plan == before.plan.without(at)
}

proof fn have_one_effect(
  transfers: [Transfer],
  repayments: [Repayment],
  families: [Family],
  column: Int,
) {
  require are_the_same(transfers, repayments, families) and 0 <= column < families.size
  require families.all_distinct(family => family.id)
  claim transfers.sum(transfer => transfer.effect(column))
    == repayments.sum(repayment => repayment.effect(families[column].id))

  if transfers.is_empty() { return }
  have_one_effect(
    transfers[..transfers.size - 1],
    repayments[..repayments.size - 1],
    families,
    column,
  )
}
