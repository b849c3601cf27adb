// A click belongs to the cell where it began. The press can scroll the page, bring up the bar or
// add a line to the grid, so its release or a second click may find something else in that place.
import browser

const typed_cells = ".sheet-grid .line td:is(:first-child, .line-amount, .share)"

// The cell that the latest click was on, or the first click of several.
var clicked: Element? = none

// A second click may land anywhere, so this hears the whole page, before any of its controls do.
pub fn listen() {
  document.on_mousedown(event => hear_press(event), capture: true)
  document.on_mouseup(event => drop_if_repeated(event), capture: true)
  document.on_click(event => drop_if_repeated(event), capture: true)
}

fn hear_press(event: MouseEvent) {
  if event.button != 0 { return }
  if event.detail > 1 { return drop_if_repeated(event) }
  target = event.target_element else return
  @clicked = target.closest(typed_cells)

  // A press in the field that's being typed in places the caret, as usual.
  if target.matches("input:focus") { return }
  control = target.closest(".sheet-grid .share")?.query_selector("input, button") else return
  event.prevent_default()

  // If the cell has the focus already, this keeps what was typed and begins again.
  control.blur()
  control.focus()
}

// A double click leaves the cell's text selected, as a click on coming to it does.
fn drop_if_repeated(event: MouseEvent) {
  cell = @clicked else return
  if event.detail <= 1 { return }
  event.prevent_default()
  event.stop_propagation()
  if cell.query_selector("input:focus")?.as<HTMLInputElement>() is some(field) { field.select() }
}
