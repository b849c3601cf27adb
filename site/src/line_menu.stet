// The menu at the end of each row.
import icons { Icon }
import widgets/menus { Menu, MenuItem, RadioItem }
import ./dialogs
import ./lines { Line }
import ./party
import ./sheet { Id, Split, Spread }
import ./wording

pub view LineMenu(line: Line) {
  <Menu class="ghost icon small" aria-label="{line.name}: More">
    view label() { <Icon name={icons.ellipsis}/> }
    if line.source is :purchase(split) { <PurchaseItems id={line.id} split={split}/> }
    if line.source is :delivery(_, spread) { <DeliveryItems id={line.id} current={spread}/> }
    if not line.is_refund() {
      <MenuItem on.click={dialogs.open(:refund(line.id))}>"Add a refund…"</MenuItem>
    }
    <MenuItem class="danger" on.click={remove(line)}>"Remove"</MenuItem>
  </Menu>
}

view PurchaseItems(id: Id, split: Split) {
  <RadioItem checked={split.basis == :equal} on.click={party.apply(:set_basis(id, :equal))}>
    "Split equally"
  </RadioItem>
  <RadioItem checked={split.basis == :children} on.click={party.apply(:set_basis(id, :children))}>
    "Split by children"
  </RadioItem>
  <MenuItem disabled={split.cells.is_empty()} on.click={party.apply(:clear_cells(id))}>
    "Empty the cells"
  </MenuItem>
  <hr/>
  <MenuItem on.click={dialogs.open(:delivery(id))}>"Add a delivery charge…"</MenuItem>
}

view DeliveryItems(id: Id, current: Spread) {
  for spread in Spread.all {
    <RadioItem checked={spread == current} on.click={party.apply(:set_spread(id, spread))}>
      {wording.spread_name(spread)}
    </RadioItem>
  }
  <hr/>
  <MenuItem on.click={dialogs.open(:brought(id))}>"Choose what it brought…"</MenuItem>
}

fn remove(line: Line) {
  refunds = party.current.receipt(line.id)?.refunds.size else 0
  along = if refunds == 0 { "" } else { " and {refunds.with_noun("refund", "refunds")}" }
  party.apply_with_notice(:remove_line(line.id), "Removed “{line.name}”{along}.")
}
