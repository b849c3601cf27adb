// The menu of things to do with the sheet as a whole.
import browser
import icons { Icon }
import widgets/menus { Menu, MenuItem, RadioItem, Submenu }
import ./money { Currency }
import ./party
import ./spreadsheet
import ./starting_over

pub view SheetMenu() {
  <Menu class="ghost icon" aria-label="Sheet menu">
    view label() { <Icon name={icons.ellipsis}/> }
    <MenuItem on.click={starting_over.start_blank()}>"New sheet"</MenuItem>
    <MenuItem on.click={starting_over.show_example()}>"Example party"</MenuItem>
    <hr/>
    <CurrencyMenu/>
    <MenuItem on.click={download()}>"Download as CSV"</MenuItem>
  </Menu>
}

fn download() {
  Files.download(File([spreadsheet.to_csv(party.books, party.current)], "party-costs.csv"))
}

view CurrencyMenu() {
  <Submenu>
    view label() { "Currency" }
    for currency in Currency.all {
      <RadioItem
        checked={currency == party.currency}
        on.click={party.apply(:set_currency(currency))}
      >
        "{currency.label} ({currency.symbol.trim()})"
      </RadioItem>
    }
  </Submenu>
}
