import test_tabs { css }
import ./entries
import ./helpers {
  add_family, add_receipt, add_refund, also_on_record, enter, open_sheet, pick, problems,
  repayments, shares, sheet_of, statement_of, three, with_van,
}
import ./rounding { Rota }

with test_tabs

test "a delivery charge follows the shares of everything that it brought, and needs something" {
  sheet = sheet_of(three, [
    :add_purchase("Cake", 20_00, 1, :equal),
    :set_cell(4, 3, some(:exempt)),
    :add_purchase("Hats", 40_00, 1, :equal),
    :set_cell(5, 2, some(:percent(100_00))),
  ])
  earlier = entries.enter_all(sheet.receipts, sheet.families)
  var rota = Rota(3)
  expect rota.round(divide(600, [4, 5], :by_goods, earlier, sheet.families)).shares == [100, 500, 0]
  expect divide(600, [], :by_goods, earlier, sheet.families) fails Problem.nothing_delivered
}

test "a split by goods magnifies the spare cent of cheap goods, and an equal one doesn't" {
  tab = open_sheet(sheet_of(three, [
    :add_purchase("Candles", 1_00, 1, :equal),
    :add_delivery("Van", 30_00, 1, [4], :by_goods),
  ]))
  expect shares(tab) == ["$0.34 $0.33 $0.33", "$10.20 $9.90 $9.90"]
  pick(tab, "Van", "Split equally")
  expect shares(tab)[1] == "$10.00 $10.00 $10.00"
}

test "an equal split has its own refunds, and takes no notice of those on its goods" {
  tab = open_sheet(with_van(:equal))
  add_refund(tab, "Van", "3")
  expect shares(tab)[2] == "−$1.00 −$1.00 −$1.00"
  add_refund(tab, "Cake", "60")
  expect shares(tab)[2] == "$3.00 $3.00 $3.00"
  expect repayments(tab) == ["Bell pays Ames $2.00", "Cruz pays Ames $2.00"]
}

test "an equal split waits for its goods, and stays as the families and its amount change" {
  tab = open_sheet(with_van(:equal))
  enter(tab, "Ames's part of Cake", "$100")
  expect shares(tab) == ["? ? ?", "? ? ?"] and problems(tab).size == 2
  expect not tab.screen().lower_ascii().contains("all square")
  enter(tab, "Ames's part of Cake", "$40")
  expect shares(tab)[1] == "$3.00 $3.00 $3.00"
  tab.click("Families")
  add_family(tab, "Diaz", "3")
  tab.click("Done")
  expect shares(tab)[1] == "$2.25 $2.25 $2.25 $2.25"
  enter(tab, "Van: Amount", "12")
  expect shares(tab)[1] == "$3.00 $3.00 $3.00 $3.00"
}

test "an equal split stays when the payer changes, and when new goods move the delivery down" {
  tab = open_sheet(with_van(:equal))
  tab.type("Van: Paid by", "Bell")
  add_receipt(tab, "Hats", "3", "Ames")
  pick(tab, "Van", "Choose what it brought…")
  tab.click("Hats ($3.00)")
  tab.click("Save")
  expect tab.texts(css(".line-name small"))[2] == "Delivery of Cake and Hats, split equally"
  expect shares(tab)[2] == "$3.00 $3.00 $3.00"
}

test "a tick and a let-off stay when the split changes, and new repayments make up the difference" {
  tab = open_sheet(with_van(:by_goods))
  tab.click("Bell pays Ames $11.50")
  pick(tab, "Cruz pays Ames $11.50", "Let off")
  pick(tab, "Van", "Split equally")
  expect also_on_record(tab) == ["Ames let Cruz off $11.50"]
  expect repayments(tab).filter(box => tab.is_checked(box)) == ["Bell pays Ames $11.50"]
  expect repayments(tab).filter(box => not tab.is_checked(box))
    == ["Bell pays Ames $1.50", "Cruz pays Ames $1.50"]
}

test "a family that's exempt from the cake pays nothing for its van, even split equally" {
  tab = open_sheet(with_van(:equal))
  enter(tab, "Bell's part of Cake", "x")
  expect shares(tab)[1] == "$4.50 $0.00 $4.50"
  expect statement_of(tab, "Bell").has("Van Exempt from the goods delivered $0.00")
  expect statement_of(tab, "Cruz").has("Van 1 of 2 shares in $9.00 −$4.50")
}

test "a family whose equal part rounds to nothing isn't called exempt" {
  tab = open_sheet(with_van(:equal))
  enter(tab, "Van: Amount", "0.01")
  expect statement_of(tab, "Bell").has("Van 1 of 3 shares in $0.01 $0.00")
}
