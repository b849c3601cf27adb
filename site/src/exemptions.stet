// What the edits promise an exempt family. `enter_all` promises that it then pays nothing. None of
// this runs.
import ./changes { Change }
import ./sheet { Id, Sheet }

spec fn is_exempt(sheet: Sheet, purchase: Id, family: Id) -> Bool {
  any receipt in sheet.receipts {
    receipt.id == purchase
      and receipt.kind is :purchase(split)
      and split.cells.get(family) == some(:exempt)
  }
}

// Whether the change is to this very cell, or takes away its row or its column.
spec fn reaches(change: Change, purchase: Id, family: Id) -> Bool {
  match change {
    :replace(_) => true
    :set_cell(row, column, _) => row == purchase and column == family
    :clear_cells(row) | :remove_line(row) => row == purchase
    :remove_family(column) => column == family
    else => false
  }
}

pub spec fn keeps_exemptions(before: Sheet, after: Sheet, change: Change) -> Bool {
  every purchase: Id {
    every family: Id {
      if is_exempt(before, purchase, family) and not reaches(change, purchase, family) {
        is_exempt(after, purchase, family)
      }
    }
  }
}

// A family that's marked as exempt from a purchase stays so, whatever else is edited.
pub proof fn exemptions_last(before: Sheet, change: Change, after: Sheet) {
  require changes.apply(before, change) returns changed and identical(changed, after)
  claim if change is :set_cell(purchase, family, some(:exempt)) {
    is_exempt(after, purchase, family)
  }

  claim keeps_exemptions(before, after, change)
}
