import test_tabs { BrowserTab, css, open_tab }
import ./helpers {
  add_family, add_receipt, add_refund, also_on_record, csv_lines, enter, open_sheet, pick, problems,
  repayments, shared_link, shares, statement_of, totals, with_van,
}

with test_tabs

fn marked(tab: BrowserTab, line: Str) -> List<Text> {
  tab.click("{line}: More")
  choices = tab.texts(css("[role=menuitemradio][aria-checked=true]"))
  tab.press("escape")
  choices
}

test "a delivery is split equally from its menu, which is one Undo" {
  tab = open_sheet(with_van(:by_goods))
  expect shares(tab)[1] == "$6.00 $1.50 $1.50" and marked(tab, "Van") == ["Split by goods"]
  pick(tab, "Van", "Split equally")
  expect shares(tab)[1] == "$3.00 $3.00 $3.00" and marked(tab, "Van") == ["Split equally"]
  expect tab.texts(css(".line-name small"))[1] == "Delivery of Cake, split equally"
  expect csv_lines(tab)[2] == `Van,"Delivery of Cake, split equally",9.00,Ames,3.00,3.00,3.00`
  expect repayments(tab) == ["Bell pays Ames $13.00", "Cruz pays Ames $13.00"]
  expect statement_of(tab, "Bell").has("Van 1 of 3 shares in $9.00 −$3.00")

  // Choosing it again isn't another step.
  pick(tab, "Van", "Split equally")
  tab.click("Undo")
  expect shares(tab)[1] == "$6.00 $1.50 $1.50" and marked(tab, "Van") == ["Split by goods"]
  expect tab.texts(css(".line-name small"))[1] == "Delivery of Cake"
}

test "the choice is saved, travels in a link, and can be taken back" {
  tab = open_tab("/")
  expect shares(tab).last() == "$2.39 $1.32 $2.38 $1.86"
  first = (shares(tab), totals(tab))
  pick(tab, "Party shop delivery", "Split equally")
  expect shares(tab).last() == "$1.99 $1.99 $1.98 $1.99"
  expect totals(tab).last() == "Balance +$99.31 +$46.22 −$89.14 −$56.39"
  chosen = (shares(tab), totals(tab))
  tab.reload()
  expect (shares(tab), totals(tab)) == chosen
  other = open_tab(shared_link(tab), browser: "friend")
  expect (shares(other), totals(other)) == chosen
  pick(tab, "Party shop delivery", "Split by goods")
  expect (shares(tab), totals(tab)) == first
}

test "an equal split has its own refunds, and takes no notice of those on its goods" {
  tab = open_sheet(with_van(:equal))
  add_refund(tab, "Van", "3")
  expect shares(tab)[2] == "−$1.00 −$1.00 −$1.00"
  add_refund(tab, "Cake", "60")
  expect shares(tab)[2] == "$3.00 $3.00 $3.00"
  expect repayments(tab) == ["Bell pays Ames $2.00", "Cruz pays Ames $2.00"]
}

test "an equal split waits for its goods, and stays as the families and its amount change" {
  tab = open_sheet(with_van(:equal))
  enter(tab, "Ames's part of Cake", "$100")
  expect shares(tab) == ["? ? ?", "? ? ?"] and problems(tab).size == 2
  expect not tab.screen().lower_ascii().contains("all square")
  enter(tab, "Ames's part of Cake", "$40")
  expect shares(tab)[1] == "$3.00 $3.00 $3.00"
  tab.click("Families")
  add_family(tab, "Diaz", "3")
  tab.click("Done")
  expect shares(tab)[1] == "$2.25 $2.25 $2.25 $2.25"
  enter(tab, "Van: Amount", "12")
  expect shares(tab)[1] == "$3.00 $3.00 $3.00 $3.00"
}

test "the choice stays when the payer changes, and when new goods move the delivery down" {
  tab = open_sheet(with_van(:equal))
  tab.type("Van: Paid by", "Bell")
  add_receipt(tab, "Hats", "3", "Ames")
  pick(tab, "Van", "Choose what it brought…")
  tab.click("Hats ($3.00)")
  tab.click("Save")
  expect tab.texts(css(".line-name small"))[2] == "Delivery of Cake and Hats, split equally"
  expect shares(tab)[2] == "$3.00 $3.00 $3.00"
}

test "a tick and a let-off stay when the split changes, and new repayments make up the difference" {
  tab = open_sheet(with_van(:by_goods))
  tab.click("Bell pays Ames $11.50")
  pick(tab, "Cruz pays Ames $11.50", "Let off")
  pick(tab, "Van", "Split equally")
  expect also_on_record(tab) == ["Ames let Cruz off $11.50"]
  expect repayments(tab).filter(box => tab.is_checked(box)) == ["Bell pays Ames $11.50"]
  expect repayments(tab).filter(box => not tab.is_checked(box))
    == ["Bell pays Ames $1.50", "Cruz pays Ames $1.50"]
}

test "a family that's exempt from the cake pays nothing for its van, even split equally" {
  tab = open_sheet(with_van(:equal))
  enter(tab, "Bell's part of Cake", "x")
  expect shares(tab)[1] == "$4.50 $0.00 $4.50"
  expect statement_of(tab, "Bell").has("Van Exempt from the goods delivered $0.00")
  expect statement_of(tab, "Cruz").has("Van 1 of 2 shares in $9.00 −$4.50")
}

test "a family whose equal part rounds to nothing isn't called exempt" {
  tab = open_sheet(with_van(:equal))
  enter(tab, "Van: Amount", "0.01")
  expect statement_of(tab, "Bell").has("Van 1 of 3 shares in $0.01 $0.00")
}

test "the split can be chosen by keyboard alone, and the focus comes back to the menu" {
  tab = open_sheet(with_van(:by_goods))
  tab.focus("Van: More")
  for key in ["enter", "down", "enter"] { tab.press(key) }
  expect shares(tab)[1] == "$3.00 $3.00 $3.00" and tab.is_focused("Van: More")
}
