// Puts another sheet in the place of the one that's open.
import widgets/dialog
import ./dialogs
import ./party
import ./sample
import ./sheet { Sheet }

// Asks first if there's work to lose, since Undo doesn't outlast a reload. Returns false if the
// person would rather keep theirs.
pub fn replace_sheet(replacement: Sheet, question: Str, accept: Str) -> Bool {
  has_work =
    party.current != sample.party and party.current != replacement and not party.families.is_empty()
  detail = "This browser keeps one sheet at a time. To keep the one you have, copy its link first."
  if has_work
      and not await dialog.confirm(question, detail: detail, accept: accept, is_destructive: true) {
    return false
  }

  party.apply(:replace(replacement))
}

pub action start_blank() {
  skip if running

  blank = Sheet { currency: party.currency }
  if await replace_sheet(blank, "Start a new sheet?", "Start a new sheet") {
    dialogs.open(:families)
  }
}

pub action show_example() {
  skip if running

  _ = await replace_sheet(sample.party, "Go back to the example?", "Show the example")
}
