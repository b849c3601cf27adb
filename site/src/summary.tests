import ./changes
import ./generated { Pick, edited }

test "a tick fills that box, and every other step keeps its place" (
  edits: List<generated.Step>,
  pick: Pick,
) {
  sheet = edited(edits)
  var steps = checklist(Ledger(sheet), sheet)
  for offset in 0..steps.size {
    at = (pick + offset) % steps.size
    if steps[at].is_paid { continue }
    ticked = changes.apply(sheet, steps[at].mark(true, Ledger(sheet)))
    steps[at].is_paid = true
    expect checklist(Ledger(ticked), ticked) == steps
    return
  }
}

test "once it's all repaid, the message says all square just when every row is counted" (
  edits: List<generated.Step>,
) {
  var sheet = edited(edits)
  plan = Ledger(sheet).repayments_due()
  for repayment in plan { sheet = changes.apply(sheet, :tick(repayment, plan)) }
  books = Ledger(sheet)
  is_all_counted = books.lines.all(line => line.outcome is :counted(_, _))
  for family in sheet.families {
    words = if is_all_counted { "is all square" } else { "is even so far" }
    expect message(books, sheet).contains("\n{family.name} {words} (")
  }
}
