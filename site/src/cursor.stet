// Which cell of a purchase or a refund is the current one.
import ./party
import ./sheet { Id }

pub data Spot { line: Id, family: Id }

pub fn Spot.field_id(self) -> HtmlName { "cell-{@line}-{@family}" }

// It stays when the focus leaves, so that the bar's buttons can be reached by the keyboard.
pub var current: Spot? = none

pub fn select(spot: Spot) { @current = spot }

pub fn deselect() { @current = none }

// Goes up or down by this many purchases, past any deliveries and refunds.
pub fn move_from(spot: Spot, rows: Int) {
  purchases = party.current.purchases()
  row = purchases.find_where(purchase => purchase.id == spot.line) else return
  next = purchases.get(row + rows) else return
  focus_in_row(next.id, Spot { ..spot, line: next.id }.field_id())
}

pub const grid_id: HtmlName = "grid"

// Only the rows near those in view are drawn, so this has to bring the row there first.
pub fn focus_in_row(line: Id, field_id: Str) {
  Window.reveal_row(grid_id, "{line}")
  Window.focus(field_id)
}
