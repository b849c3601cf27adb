import test_tabs { css, open_tab }
import ./helpers { pick_for_sheet, shares }

with test_tabs

test "another currency changes the symbol and no figure" {
  tab = open_tab("/")
  pick_for_sheet(tab, "Currency")
  tab.click(css("[role=menuitemradio]", text: "Euros (€)"))
  expect shares(tab)[0] == "€60.00 €30.00 €90.00 €60.00"
  expect tab.value("Rivera's part of Magician") == "€20.00"
}
