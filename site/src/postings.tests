// How let-offs count, as the page shows it.
import test_tabs
import ./helpers {
  add_receipt, add_refund, also_on_record, csv_lines, enter, notices, open_sheet, payment, pick,
  record_payment, repayments, shares, standings, statement_of, three, totals, with_hall,
}
import ./money
import ./sheet { Repayment, Sheet }

with test_tabs

test "the cents that are let off settle the balance, and are never shown as money paid" {
  set_time_limit(120s)
  tab = open_sheet(with_hall(three, 150_90))
  record_payment(tab, "Bell", "Ames", "50")
  expect not totals(tab).any(row => row.starts_with("Let off"))
  pick(tab, "Bell pays Ames $0.30", "Let off")
  tab.click("Copy for the group chat")
  expect (tab.copied() else "").ends_with(
    "\n\n• Cruz pays Ames $50.30\n• Bell paid Ames $50.00\n• Ames let Bell off $0.30"
  )

  tab.click("Cruz pays Ames $50.30")
  expect tab.is_visible("All square. Every balance is exactly zero.")
  expect shares(tab) == ["$50.30 $50.30 $50.30"]
  expect totals(tab)[2..] == [
    "Repaid to other families −$100.30 $50.00 $50.30",
    "Let off −$0.30 $0.30 $0.00",
    "Balance $0.00 $0.00 $0.00",
  ]
  expect csv_lines(tab)[4..] == [
    `"Repaid to other families","","0.00","","-100.30","50.00","50.30"`,
    `"Let off","","0.00","","-0.30","0.30","0.00"`,
    "Balance,,0.00,,0.00,0.00,0.00",
  ]
  expect statement_of(tab, "Bell")[2..]
    == ["Repayments +$50.00", "Paid Ames +$50.00", "Let-offs +$0.30", "Let off by Ames +$0.30"]
  expect statement_of(tab, "Ames")[7..] == ["Let-offs −$0.30", "Let Bell off −$0.30"]
  expect statement_of(tab, "Cruz").last() == "Paid Ames +$50.30"
}

test "a let-off counts for less while the family's share is lower, and then counts again" {
  set_time_limit(120s)
  tab = open_sheet(with_hall(three, 90_00))
  pick(tab, "Bell pays Ames $30.00", "Let off")
  add_refund(tab, "Hall", "45")
  expect also_on_record(tab) == ["Ames let Bell off $30.00 (counts as $15.00)"]
  expect standings(tab)[1] == "Bell is all square" and repayments(tab) == ["Cruz pays Ames $15.00"]
  expect totals(tab)[2..] == ["Let off −$15.00 $15.00 $0.00", "Balance +$15.00 $0.00 −$15.00"]
  expect statement_of(tab, "Bell").last()
    == "Let off by Ames Of $30.00, since nobody is let off more than their share +$15.00"

  pick(tab, "Refund", "Remove")
  add_receipt(tab, "Cake", "60", "Bell")
  expect also_on_record(tab) == ["Ames let Bell off $30.00"]
  expect repayments(tab) == ["Cruz pays Ames $10.00", "Cruz pays Bell $40.00"]
}

test "a family's let-offs use up its share oldest first, and a row that isn't counted lowers that" {
  set_time_limit(120s)
  tab = open_sheet(with_hall(three, 60_00, edits: [:add_purchase("Cake", 60_00, 2, :equal)]))
  for owed in ["Bell", "Ames"] { pick(tab, "Cruz pays {owed} $20.00", "Let off") }
  add_refund(tab, "Hall", "30")
  expect also_on_record(tab)
    == ["Bell let Cruz off $20.00", "Ames let Cruz off $20.00 (counts as $10.00)"]
  expect repayments(tab) == ["Ames pays Bell $10.00"]

  enter(tab, "Bell's part of Cake", "$100")
  expect also_on_record(tab)
    == ["Bell let Cruz off $20.00 (counts as $10.00)", "Ames let Cruz off $20.00 (counts as $0.00)"]
  expect repayments(tab) == ["Bell pays Ames $20.00"]
  enter(tab, "Bell's part of Cake", "")
  expect repayments(tab) == ["Ames pays Bell $10.00"]
}

test "a let-off outlives the receipt that it was for" {
  tab = open_sheet(with_hall(three, 90_00))
  pick(tab, "Bell pays Ames $30.00", "Let off")
  add_receipt(tab, "Cake", "90", "Cruz")
  pick(tab, "Hall", "Remove")
  expect also_on_record(tab) == ["Ames let Bell off $30.00"]
  expect standings(tab)[1] == "Bell is all square" and repayments(tab) == ["Ames pays Cruz $60.00"]
}

test "a link that's full of the largest let-offs opens, and another is refused with the reason" {
  set_time_limit(120s)
  paid = with_hall(three[..2], 10_00, edits: [payment(1, 2, 1_00)])
  huge = Dealing.let_off(Repayment { from: 2, to: 1, amount: money.max_owed })
  tab = open_sheet(Sheet { ..paid, dealings: paid.dealings + List.filled(998, huge) })
  pick(tab, "Bell pays Ames $1.00", "Let off")
  expect notices(tab).contains("Bell can't be let off more in all than its share")
}
