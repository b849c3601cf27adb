// What the edits promise to leave alone: an exemption, and how a delivery is split. `dividing` says
// what those then cost each family. None of this runs.
import ../changes { Change }
import ../sheet { Id, Sheet, Spread }

spec fn is_exempt(sheet: Sheet, purchase: Id, family: Id) -> Bool {
  any receipt in sheet.receipts {
    receipt.id == purchase
      and receipt.kind is :purchase(split)
      and split.cells.get(family) == some(:exempt)
  }
}

// Whether the change is to this very cell, or takes away its row or its column.
spec fn reaches_cell(change: Change, purchase: Id, family: Id) -> Bool {
  match change {
    :replace(_) => true
    :set_cell(row, column, _) => row == purchase and column == family
    :clear_cells(row) | :remove_line(row) => row == purchase
    :remove_family(column) => column == family
    else => false
  }
}

pub spec fn keeps_exemptions(before: Sheet, after: Sheet, change: Change) -> Bool {
  every purchase: Id {
    every family: Id {
      if is_exempt(before, purchase, family) and not reaches_cell(change, purchase, family) {
        is_exempt(after, purchase, family)
      }
    }
  }
}

// A family that's marked as exempt from a purchase stays so, whatever else is edited.
pub proof fn exemptions_last(before: Sheet, change: Change, after: Sheet) {
  require changes.apply(before, change) returns changed and identical(changed, after)
  claim if change is :set_cell(purchase, family, some(:exempt)) {
    is_exempt(after, purchase, family)
  }

  claim keeps_exemptions(before, after, change)
}

spec fn is_split(sheet: Sheet, delivery: Id, spread: Spread) -> Bool {
  any receipt in sheet.receipts {
    receipt.id == delivery and receipt.kind is :delivery(_) and receipt.spread == spread
  }
}

// Whether the change chooses for this very delivery, or takes it away.
spec fn reaches_delivery(change: Change, delivery: Id) -> Bool {
  match change {
    :replace(_) => true
    :set_spread(row, _) | :remove_line(row) => row == delivery
    else => false
  }
}

pub spec fn keeps_spreads(before: Sheet, after: Sheet, change: Change) -> Bool {
  every delivery: Id {
    every spread: Spread {
      if is_split(before, delivery, spread) and not reaches_delivery(change, delivery) {
        is_split(after, delivery, spread)
      }
    }
  }
}

// A delivery is split as was chosen for it, whatever else is edited.
pub proof fn spreads_last(before: Sheet, change: Change, after: Sheet) {
  require changes.apply(before, change) returns changed and identical(changed, after)
  claim if change is :add_delivery(_, _, _, _, spread) { is_split(after, before.next_id, spread) }
  claim if change is :set_spread(delivery, spread) { is_split(after, delivery, spread) }
  claim keeps_spreads(before, after, change)
}
