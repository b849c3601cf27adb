import ./changes { Change }
import ./generated { Edit, edited }
import ./helpers { sheet_of, three }
import ./sample

fn notes(column: Size) -> List<Text> {
  shares(column, Ledger(sample.party), sample.party).map(item => item.note)
}

test "each share comes with its reason" {
  expect notes(0) == [
    "2 of 8 kids sharing $240.00",
    "1 of 2 shares in the $70.00 left",
    "1 of 3 shares in $64.00, plus a spare cent",
    "3 of 9 kids sharing $47.60",
    "1 of 4 shares in $31.99, plus a spare cent",
    "1/4 of $6.00, as the receipt was split",
    "Has $23.86 of the $79.59 of goods delivered, plus a spare cent",
  ]
  expect notes(1)[1..3] == ["40% of $150.00", "Exempt"]
  expect notes(3)[1] == "A fixed sum"
}

test "a refund's part is explained by the rule that gave it" {
  edits: List<Change> = [
    :add_purchase("Hall", 10_00, 1, :equal),
    :set_cell(4, 1, some(:heads(2))),
    :set_cell(4, 3, some(:exempt)),
    :add_refund("Even", 3_00, 1, 4),
    :add_refund("Uneven", 1_00, 1, 4),
    :add_purchase("Hat", 5_00, 1, :equal),
    :set_cell(7, 1, some(:percent(100_00))),
    :add_refund("Own", 2_00, 1, 7),
  ]
  sheet = sheet_of(three, edits)
  (ames, cruz) = (shares(0, Ledger(sheet), sheet), shares(2, Ledger(sheet), sheet))
  expect [ames[1], cruz[1], ames[2], cruz[2], ames[4]].map(item => item.note) == [
    "2/3 of $3.00, as the receipt was split",
    "None of $3.00, as the receipt was split",
    "Had $4.67 of the $7.00 left in the receipt, plus a spare cent",
    "Had none of the $7.00 left in the receipt",
    "All of $2.00, as the receipt was split",
  ]
}

test "wherever a statement lists a refund, counted or not, it names the receipt" (
  edits: List<Edit>,
) {
  var sheet = edited(edits)

  // These names show which items are a receipt's refunds, and none is part of another.
  for edit receipt in sheet.receipts {
    receipt.name = "<{receipt.id}>"
    for edit refund in receipt.refunds { refund.name = "#{receipt.id}#" }
  }

  for column in 0..sheet.families.size {
    items = statement(column, Ledger(sheet), sheet).flat_map(section => section.items)
    for receipt in sheet.receipts {
      listed = items.filter(item => item.name.contains("#{receipt.id}#"))
      expect listed.size >= receipt.refunds.size
      expect listed.all(item => item.name.contains(receipt.name))
    }
  }
}
