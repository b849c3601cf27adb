import ./changes
import ./generated { Edit, Pick, edited }

test "a tick fills that box, and every other box keeps its place" (edits: List<Edit>, pick: Pick) {
  sheet = edited(edits)
  var boxes = checklist(Ledger(sheet), sheet)
  for offset in 0..boxes.size {
    at = (pick + offset) % boxes.size
    if boxes[at].is_ticked { continue }
    ticked = changes.apply(sheet, boxes[at].change_to(true, Ledger(sheet)))
    boxes[at].is_ticked = true
    expect checklist(Ledger(ticked), ticked) == boxes
    return
  }
}

test "once it's all repaid, the message says all square just when every row is counted" (
  edits: List<Edit>,
) {
  var sheet = edited(edits)
  plan = Ledger(sheet).repayments_due()
  for repayment in plan { sheet = changes.apply(sheet, :tick(repayment, plan)) }
  books = Ledger(sheet)
  is_all_counted = books.lines.all(line => line.outcome is :counted(_, _))
  for family in sheet.families {
    words = if is_all_counted { "is all square" } else { "is even so far" }
    expect message(books, sheet).contains("\n{family.name} {words} (")
  }
}
