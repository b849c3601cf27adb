// Adds, renames and removes families, and says how many children each brings.
import icons { Icon }
import widgets/dialog
import ./badge { Badge }
import ./cells { Heads, max_heads }
import ./dialogs
import ./form_field { FormField }
import ./inline_field { InlineField, Objection }
import ./party
import ./sheet { Family }
import ./undo_keys

fn read_children(typed: Str) -> Heads fails Objection {
  if typed.trim().parse_digits(10) is some(number) and Heads.of(number) is some(count) {
    return count
  }

  fail Objection { advice: "The number of children goes from 0 to {max_heads}." }
}

pub view FamiliesDialog() {
  var name = ""
  var children = "1"
  var advice: Text? = none

  fn add() -> Bool {
    count = read_children(@children) catch objection {
      @advice = objection.advice
      return false
    }

    if not party.apply(:add_family(@name, count)) { return false }
    (@name, @children) = ("", "1")
    true
  }

  // Someone who types the last name and presses Done means to add that family too.
  fn finish() {
    if @name.is_blank() or add() { dialogs.close() }
  }

  <dialog.AlertDialog
    class="form-dialog"
    aria-label="Families"
    on.close={dialogs.close()}
    on.keydown={undo_keys.hear(event)}
  >
    <hgroup>
      <h2>"Families"</h2>
      <p>"Each gets a column. Its children count in receipts that are split by children."</p>
    </hgroup>
    <ul tabindex="-1">
      for column, family in party.families { <FamilyRow family={family} column={column}/> }
    </ul>
    <form
      aria-label="Add a family"
      on.input={@advice = none}
      on.submit={if add() { Window.focus("new-family-name") }}
    >
      <label>
        "New family"
        <FormField id="new-family-name" autofocus placeholder="Name" text={edit @name}/>
      </label>
      <label>
        "Children" <FormField inputmode="numeric" text={edit @children}/>
      </label>
      <button><Icon name={icons.plus}/>"Add family"</button>
    </form>
    if @advice is some(text) { <p class="danger" role="alert">{text}</p> }
    <footer><button class="primary" on.click={finish()}>"Done"</button></footer>
  </dialog.AlertDialog>
}

view FamilyRow(family: Family, column: Int) {
  <li>
    <Badge name={family.name} column={column}/>
    <InlineField
      id="family-name-{family.id}"
      class="family-name"
      label="{family.name}: Name"
      text={family.name}
      read={inline_field.any_text}
      on.commit={party.apply(:rename_family(family.id, value))}
    />
    <InlineField
      id="family-children-{family.id}"
      class="family-children"
      label="{family.name}: Children"
      inputmode="numeric"
      text="{family.children}"
      read={read_children}
      on.commit={party.apply(:set_children(family.id, value))}
    />
    <span class="muted">
      if family.children == 1 { "kid" } else { "kids" }
    </span>
    <button
      class="ghost icon"
      aria-label="Remove {family.name}"
      on.click={party.apply_with_notice(:remove_family(family.id), "Removed {family.name}.")}
    >
      <Icon name={icons.x}/>
    </button>
  </li>
}
