// Puts another sheet in the place of the one that's open.
import widgets/dialog
import ./dialogs
import ./party
import ./sample
import ./sheet { Sheet }

data Offer { replacement: Sheet, question: Text, accept: Text }

// This isn't asked by `dialog.confirm`, which would take the arrival of a link for Back, and
// decline.
var waiting: Offer? = none

pub fn start_blank() {
  offer(Sheet { currency: party.currency }, "Start a new sheet?", "Start a new sheet")
}

pub fn show_example() {
  offer(sample.party, "Go back to the example?", "Show the example")
}

// Asks first if there's work to lose, since Undo doesn't outlast a reload.
pub fn offer(replacement: Sheet, question: Str, accept: Str) {
  is_blank = party.current.title.is_empty() and party.families.is_empty()
  has_work = not is_blank and party.current != sample.party and party.current != replacement
  if has_work { @waiting = Offer { replacement, question, accept } } else { switch_to(replacement) }
}

fn switch_to(replacement: Sheet) {
  @waiting = none
  if not party.apply(:replace(replacement)) { return }
  if party.families.is_empty() { dialogs.open(:families) } else { dialogs.close() }
}

pub view ReplaceDialog() {
  asked = @waiting else return

  <dialog.AlertDialog class="confirm" aria-label={asked.question} on.close={@waiting = none}>
    <h2>{asked.question}</h2>
    <p>
      "This browser keeps one sheet at a time. To keep yours, cancel and copy its link with Share."
    </p>
    <div class="confirm-buttons">
      <button on.click={@waiting = none}>"Cancel"</button>
      <button class="danger" on.click={switch_to(asked.replacement)}>{asked.accept}</button>
    </div>
  </dialog.AlertDialog>
}
