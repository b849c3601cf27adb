// A field that reads as plain text, and edits the sheet in place as a spreadsheet's cell does.
// Enter or leaving it keeps what was typed, and Escape drops it.
import browser
import widgets/toasts
import ./undo_keys

// What has been typed and not yet kept. Only one field can be in that state.
pub data Draft { field_id: Text, text: Text }

pub var draft: Draft? = none

pub fn typed_in(field_id: Str) -> Text? {
  if @draft is some(draft) and draft.field_id == field_id { draft.text } else { none }
}

pub fn drop_draft() { @draft = none }

// What's wrong with a text that was typed.
pub data Objection { advice: Text }

pub fn any_text(typed: Str) -> Text { typed }

// `read` turns what was typed into the value for `on.commit`. `on.move` asks for the row above or
// below.
pub view InlineField<T: Copy + Owned>(
  id: HtmlName,
  label: Str,
  text: Str,
  read: fn(Str) -> T fails Objection,
  on.commit: T,
  on.move: Int,
  ...input,
) {
  live typed = typed_in(id)

  // Sheets reuse ids, and a field that's removed never hears that it was left. So a draft only
  // lasts while its field stays as it was.
  task drop_stray_draft {
    restart on label, text

    entered = copy @typed else return
    drop_draft()
    turn_down(entered, "The sheet changed while you were typing.")
  }

  fn is_readable(entered: Str) -> Bool {
    _ = read(entered) catch _ { return false }
    true
  }

  // Returns false if the draft can't be kept.
  fn commit() -> Bool {
    entered = copy @typed else return true
    meant = read(entered) catch objection {
      turn_down(entered, objection.advice)
      return false
    }

    drop_draft()
    on.commit(meant)
    true
  }

  fn hear_undo_keys(key: KeyEvent) {
    // Typing that has come back to the field's own text would otherwise be lost with a notice.
    if @typed == text { drop_draft() }
    next = undo_keys.hear_in_field(key, copy @typed else text, text) else return
    @draft = if next == text { none } else { Draft { field_id: "{id}", text: next } }
  }

  fn hear(key: KeyEvent) {
    match key.key {
      "Enter" => if commit() {
        on.move(if key.shift { -1 } else { 1 })
      }
      "ArrowDown" => if commit() { on.move(1) }
      "ArrowUp" => if commit() { on.move(-1) }
      "Escape" if @typed is not none => drop_draft()
      else => return hear_undo_keys(key)
    }

    key.prevent_default()
  }

  <input
    id={id}
    class="inline-field"
    aria-label={label}
    autocomplete="off"
    style.--characters="{text.char_count()}"
    value={@typed else text}
    aria-invalid={@typed is some(entered) and not is_readable(entered)}
    on.focus={begin(id)}
    on.input={@draft = Draft { field_id: "{id}", text: value }}
    on.keydown={hear(event)}
    on.blur={if not commit() { drop_draft() }}
    ...
  />
}

fn turn_down(entered: Str, reason: Str) {
  toasts.show("“{entered}” wasn't entered. {reason}", duration: 8s)
}

fn find_field(id: Str) -> HTMLInputElement? {
  document.get_element_by_id(id)?.as<HTMLInputElement>()
}

// Selects the old value, so that typing replaces it. A draft can only be left over if its field was
// removed while it had the focus.
fn begin(id: Str) {
  drop_draft()
  if find_field(id) is some(field) { field.select() }
}

// Focuses a field so that typing replaces its number, and keeps the symbol or the word beside that.
pub action select_number(id: Text) {
  restart if running

  await next_draw()
  field = find_field(id) else return
  field.focus()
  text = field.value
  first = text.bytes.find_where(byte => byte.is_digit()) else return
  last = text.bytes.find_last_where(byte => byte.is_digit()) else return
  field.set_selection_range(
    text.first_bytes(first).utf16_size(),
    text.first_bytes(last + 1).utf16_size(),
  )
}
