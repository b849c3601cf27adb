// What the edits promise of how a delivery is split. `promises` says what that then costs each
// family. None of this runs.
import ./changes { Change }
import ./sheet { Id, Sheet, Spread }

spec fn is_split(sheet: Sheet, delivery: Id, spread: Spread) -> Bool {
  any receipt in sheet.receipts {
    receipt.id == delivery and receipt.kind is :delivery(_) and receipt.spread == spread
  }
}

// Whether the change chooses for this very delivery, or takes it away.
spec fn reaches(change: Change, delivery: Id) -> Bool {
  match change {
    :replace(_) => true
    :set_spread(row, _) | :remove_line(row) => row == delivery
    else => false
  }
}

pub spec fn keeps_spreads(before: Sheet, after: Sheet, change: Change) -> Bool {
  every delivery: Id {
    every spread: Spread {
      if is_split(before, delivery, spread) and not reaches(change, delivery) {
        is_split(after, delivery, spread)
      }
    }
  }
}

// A delivery is split as was chosen for it, whatever else is edited.
pub proof fn spreads_last(before: Sheet, change: Change, after: Sheet) {
  require changes.apply(before, change) returns changed and identical(changed, after)
  claim if change is :add_delivery(_, _, _, _, spread) { is_split(after, before.next_id, spread) }
  claim if change is :set_spread(delivery, spread) { is_split(after, delivery, spread) }
  claim keeps_spreads(before, after, change)
}
