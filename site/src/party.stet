// The sheet that's open, and what follows from it. It's saved in the browser at each change.
import storage
import extra/undo { History }
import widgets/toasts
import ./changes { Change }
import ./ledger { Ledger }
import ./sample
import ./sheet { Sheet }

var history = History<Sheet>.new(max_steps: 200)

// Undo would erase another tab's work, so a change there forgets this tab's steps.
live saved = storage.slot(
  "party-sheet",
  sample.party,
  from_text: sheet.read,
  on.outside_change: forget_history(),
)

pub live current = @saved.value

// `sheet.read` and `changes.apply` are proved to keep this. It's tested for any other way in.
tested claim @current.is_sound()

pub live books = Ledger(@current)
pub live families = @current.families
pub live currency = @current.currency
pub live is_unreadable = @saved.is_unreadable
pub live can_undo = @history.can_undo()
pub live can_redo = @history.can_redo()

// Makes a change as one step for Undo. If it's refused, this says why and returns false.
pub fn apply(change: Change) -> ignorable Bool {
  before = copy @current
  if not save(change) { return false }
  if before == @current { return true }
  offer_undo.stop()
  @history.record(before)
  true
}

fn save(change: Change) -> ignorable Bool {
  seen = copy @current
  @saved.change(it => it = changes.apply_if_seen(copy it, seen, change)) catch refusal {
    toasts.show(refusal.advice(seen.currency), duration: 8s)
    return false
  }

  true
}

// Makes a change that takes something away, and offers to bring it back.
pub fn apply_with_notice(change: Change, notice: Str) {
  if apply(change) { offer_undo(notice) }
}

// Any later change stops this, since its button would then undo the wrong one.
action offer_undo(notice: Text) {
  restart if running

  if await toasts.show_with_button(notice, "Bring it back") { step_back() }
}

fn forget_history() {
  offer_undo.stop()
  @history.clear()
}

pub fn undo() {
  offer_undo.stop()
  step_back()
}

fn step_back() {
  var restored = copy @current
  if @history.undo(edit restored) { save(:replace(restored)) }
}

pub fn redo() {
  var restored = copy @current
  if @history.redo(edit restored) { save(:replace(restored)) }
}
