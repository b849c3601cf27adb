import ./changes
import ./generated { Pick, edited }

test "a tick fills that box, and every other step keeps its place" (
  edits: List<generated.Step>,
  pick: Pick,
) {
  sheet = edited(edits)
  var steps = checklist(Ledger(sheet), sheet)
  for offset in 0..steps.size {
    at = (pick + offset) % steps.size
    if steps[at].is_paid { continue }
    ticked = changes.apply(sheet, steps[at].mark(true, Ledger(sheet)))
    steps[at].is_paid = true
    expect checklist(Ledger(ticked), ticked) == steps
    return
  }
}
