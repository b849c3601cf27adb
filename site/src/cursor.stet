// Moves among the cells that can be typed in.
import ./party
import ./sheet { Id }

pub data Spot { purchase: Id, family: Id }

pub fn Spot.field_id(self) -> HtmlName { "cell-{@purchase}-{@family}" }

// Goes up or down by this many purchases, past any deliveries and refunds.
pub fn move_from(spot: Spot, rows: Int) {
  purchases = party.current.purchases()
  row = purchases.find_where(purchase => purchase.id == spot.purchase) else return
  next = purchases.get(row + rows) else return
  Window.focus(Spot { ..spot, purchase: next.id }.field_id())
}
