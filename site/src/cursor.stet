// Which cell of a purchase or a refund is the current one.
import browser
import ./party
import ./sheet { Id, column_of }

pub data Spot { line: Id, family: Id }

pub fn Spot.field_id(self) -> HtmlName { "cell-{@line}-{@family}" }

// It stays when the focus leaves, so that the bar's buttons can be reached by the keyboard.
pub var current: Spot? = none

// The grid pins this column, so that the current cell stays in view under its own family's name.
pub live column: Int? = if @current is some(spot) {
  column_of(party.families, spot.family)
} else {
  none
}

pub fn select(spot: Spot) {
  // Coming back from another window focuses the cell again, which mustn't scroll the page.
  if @current == spot { return }

  // This can't wait for the next draw, since a pinned cell already counts as being in view.
  if document.get_element_by_id(spot.field_id())?.closest("td") is some(cell) {
    cell.scroll_into_view(block: :nearest, inline: :nearest)
  }

  @current = spot
}

pub fn deselect() { @current = none }

// Goes up or down by this many purchases, past any deliveries and refunds.
pub fn move_from(spot: Spot, rows: Int) {
  purchases = party.current.purchases()
  row = purchases.find_where(purchase => purchase.id == spot.line) else return
  next = purchases.get(row + rows) else return
  focus_in_row(next.id, Spot { ..spot, line: next.id }.field_id())
}

pub const grid_id: HtmlName = "grid"

// The browser doesn't scroll to a focused field that's only hidden by the pinned columns.
pub fn reveal_payers() {
  if document.get_element_by_id("{grid_id}") is some(grid) { grid.scroll_left = 0.0 }
}

// Only the rows near those in view are drawn, so this has to bring the row there first.
pub fn focus_in_row(line: Id, field_id: Str) {
  Window.reveal_row(grid_id, "{line}")
  Window.focus(field_id)
}
