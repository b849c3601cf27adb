// The keys for undo and redo. The browser has one history of typing for the whole page, so left to
// itself it would reach back into fields whose edits were kept long ago.
import browser
import widgets/shortcuts
import ./dialogs
import ./party

type Direction = undo | redo

// The typing that has just been undone in the field that has the focus.
var taken_back: Text? = none

task watch_fields {
  document.on_focusin(_ => @taken_back = none)
  document.on_input(_ => @taken_back = none)

  // The browser's menus have an Undo too, which mustn't touch any field but the focused one.
  document.on_beforeinput(event => {
    is_focused = event.target?.as<Element>()?.matches(":focus") else false
    if event.input_type.starts_with("history") and not is_focused { event.prevent_default() }
  })
}

// If the key is for undo or redo, this keeps it from the browser and says which.
fn intercept(key: KeyEvent) -> Direction? {
  direction = match try shortcuts.keys_of(key) {
    "mod+z" => Direction.undo
    "mod+shift+z" | "mod+y" => Direction.redo
    else => return none
  }

  key.prevent_default()
  direction
}

// The page and its dialogs call this. A field that takes text hears its own keys.
pub fn hear(key: KeyEvent) {
  if not key.in_text_field and intercept(key) is some(direction) { undo_or_redo(direction) }
}

// A field holds unfinished typing while its `text` isn't the `untouched` one that it began with.
// If the key takes that typing back, or brings it back, this returns the field's new text.
pub fn hear_in_field(key: KeyEvent, text: Str, untouched: Str) -> Text? {
  direction = try intercept(key)
  if text != untouched {
    if direction is :redo { return none }
    @taken_back = text
    place_caret(direction)
    return untouched
  }

  if direction is :redo and @taken_back is not none and not can_redo_sheet() {
    place_caret(direction)
    return @taken_back.take()
  }

  undo_or_redo(direction)
  none
}

fn can_redo_sheet() -> Bool { party.can_redo and not dialogs.is_form_open }

fn undo_or_redo(direction: Direction) {
  if dialogs.is_form_open { return }
  @taken_back = none
  if direction is :undo { party.undo() } else { party.redo() }
}

// What's typed next replaces a field's untouched text, and follows typing that's brought back.
action place_caret(direction: Direction) {
  restart if running

  await next_draw()
  field = document.active_element?.as<HTMLInputElement>() else return
  end = field.value.utf16_size()
  field.set_selection_range(if direction is :undo { 0 } else { end }, end)
}
