import test_tabs { BrowserTab, css, open_tab }
import ./helpers {
  csv_lines, enter, notices, open_sheet, pick, repayments, shared_link, shares, statement_of,
  totals, with_van,
}

with test_tabs

fn marked(tab: BrowserTab, line: Str) -> List<Text> {
  tab.click("{line}: More")
  choices = tab.texts(css("[role=menuitemradio][aria-checked=true]"))
  tab.press("escape")
  choices
}

test "the menu changes the usual split, and empties the cells" {
  tab = open_tab("/")
  pick(tab, "Magician", "Split by children")
  expect shares(tab)[1] == "$28.00 $60.00 $42.00 $20.00"
  pick(tab, "Magician", "Empty the cells")
  expect shares(tab)[1] == "$37.50 $18.75 $56.25 $37.50"
}

test "a removed receipt can be brought back with its refund and its place in the delivery" {
  tab = open_tab("/")
  before = shares(tab)
  pick(tab, "Balloons", "Remove")
  expect notices(tab).contains("Removed “Balloons” and 1 refund.")
  expect tab.texts(css(".line-name small"))[4..] == ["Delivery of Party bags"]
  tab.click("Bring it back")
  expect shares(tab) == before
}

test "the offer to bring a receipt back goes at the next change" {
  tab = open_tab("/")
  pick(tab, "Balloons", "Remove")
  enter(tab, "Magician: Amount", "100")
  expect not tab.is_visible("Bring it back")
}

test "a delivery is split equally from its menu, which is one Undo" {
  tab = open_sheet(with_van(:by_goods))
  expect shares(tab)[1] == "$6.00 $1.50 $1.50" and marked(tab, "Van") == ["Split by goods"]
  pick(tab, "Van", "Split equally")
  expect shares(tab)[1] == "$3.00 $3.00 $3.00" and marked(tab, "Van") == ["Split equally"]
  expect tab.texts(css(".line-name small"))[1] == "Delivery of Cake, split equally"
  expect csv_lines(tab)[2] == `Van,"Delivery of Cake, split equally",9.00,Ames,3.00,3.00,3.00`
  expect repayments(tab) == ["Bell pays Ames $13.00", "Cruz pays Ames $13.00"]
  expect statement_of(tab, "Bell").has("Van 1 of 3 shares in $9.00 −$3.00")

  // Choosing it again isn't another step.
  pick(tab, "Van", "Split equally")
  tab.click("Undo")
  expect shares(tab)[1] == "$6.00 $1.50 $1.50" and marked(tab, "Van") == ["Split by goods"]
  expect tab.texts(css(".line-name small"))[1] == "Delivery of Cake"
}

test "a delivery's split is saved, travels in a link, and can be taken back" {
  tab = open_tab("/")
  expect shares(tab).last() == "$2.39 $1.32 $2.38 $1.86"
  first = (shares(tab), totals(tab))
  pick(tab, "Party shop delivery", "Split equally")
  expect shares(tab).last() == "$1.99 $1.99 $1.98 $1.99"
  expect totals(tab).last() == "Balance +$99.31 +$46.22 −$89.14 −$56.39"
  chosen = (shares(tab), totals(tab))
  tab.reload()
  expect (shares(tab), totals(tab)) == chosen
  other = open_tab(shared_link(tab), browser: "friend")
  expect (shares(other), totals(other)) == chosen
  pick(tab, "Party shop delivery", "Split by goods")
  expect (shares(tab), totals(tab)) == first
}

test "the split can be chosen by keyboard alone, and the focus comes back to the menu" {
  tab = open_sheet(with_van(:by_goods))
  tab.focus("Van: More")
  for key in ["enter", "down", "enter"] { tab.press(key) }
  expect shares(tab)[1] == "$3.00 $3.00 $3.00" and tab.is_focused("Van: More")
}
