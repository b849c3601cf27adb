// The menu of things to do with the sheet as a whole.
import icons { Icon }
import widgets/menus { Menu, MenuItem, RadioItem, Submenu }
import ./money { Currency }
import ./party
import ./starting_over

pub view SheetMenu() {
  <Menu class="ghost icon" aria-label="Sheet menu">
    view label() { <Icon name={icons.ellipsis}/> }
    <MenuItem on.click={starting_over.start_blank()}>"New sheet"</MenuItem>
    <MenuItem on.click={starting_over.show_example()}>"Example party"</MenuItem>
    <hr/>
    <CurrencyMenu/>
  </Menu>
}

view CurrencyMenu() {
  <Submenu>
    view label() { "Currency" }
    for currency in Currency.all {
      <RadioItem
        checked={currency == party.currency}
        on.click={party.apply(:set_currency(currency))}
      >
        "{currency.label} ({currency.symbol.trim()})"
      </RadioItem>
    }
  </Submenu>
}
