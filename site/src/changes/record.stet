// The edits of what's on record between the families: ticks, payments and let-offs.
part of changes

pub spec fn is_one_fewer(after: [Repayment], before: [Repayment], gone: Repayment) -> Bool {
  before.find(gone) is some(at) and after == before.without(at)
}

fn tick(edit sheet: Sheet, repayment: Repayment, plan: [Repayment]) fails Refusal {
  claim if succeeds and (old sheet).is_sound() { sheet.is_sound() }

  at = plan.find(repayment) else fail Refusal.gone
  if not repayment.is_between(sheet.families) { fail Refusal.gone }
  if sheet.record_count() >= max_on_record { fail Refusal.used_up }
  if sheet.total_ticked() + repayment.amount > max_ticked { fail Refusal.used_up }
  sheet.repaid.push(repayment)
  sheet.agreed = plan
  sheet.agreed.remove(at)
}

fn untick(edit sheet: Sheet, repayment: Repayment) fails Refusal {
  claim if succeeds and (old sheet).is_sound() { sheet.is_sound() }

  sheet.repaid.remove(sheet.repaid.find(repayment) else fail Refusal.gone)
  sheet.agreed.push(repayment)
}

fn tidied(typed: Payment) -> Dealing {
  :payment(Payment { ..typed, note: unicode.trim(typed.note) })
}

fn record_payment(edit sheet: Sheet, typed: Payment) fails Refusal {
  claim if succeeds and (old sheet).is_sound() { sheet.is_sound() }
  claim if succeeds {
    is_paid_toward(sheet.agreed, Ledger(old sheet).repayments_due(), tidied(typed).repayment())
  }

  dealing = tidied(typed)
  if typed.from == typed.to { fail Refusal.same_family }
  if not dealing.repayment().is_between(sheet.families) { fail Refusal.gone }
  if not is_note(dealing.note()) { fail Refusal.long_note }
  if sheet.record_count() >= max_on_record { fail Refusal.used_up }
  sheet.agreed = still_agreed(Ledger(sheet).repayments_due(), dealing.repayment())
  sheet.dealings.push(dealing)
}

// The repayments that would be open after a payment. The page may only call `apply` through
// `apply_if_seen`, as `app` claims. This needs no such check, since it gives no sheet to save.
pub fn due_after(take sheet: Sheet, payment: Payment) -> List<Repayment> fails Refusal {
  record_payment(edit sheet, payment)
  Ledger(sheet).repayments_due()
}

// A sum that's paid toward one repayment leaves the others. Any other sum leaves nothing agreed, so
// the ledger works the plan out afresh.
fn still_agreed(take plan: List<Repayment>, paid: Repayment) -> List<Repayment> {
  claim is_paid_toward(result, old plan, paid)

  at = plan.find_where(open => open.covers(paid)) else return []
  if plan[at].amount == paid.amount { plan.remove(at) } else { plan[at].amount -= paid.amount }
  plan
}

fn let_off(edit sheet: Sheet, chosen: [Repayment]) fails Refusal {
  claim if succeeds and (old sheet).is_sound() { sheet.is_sound() }
  claim identical(sheet, Sheet { ..old sheet, dealings: sheet.dealings, agreed: sheet.agreed })
  claim if succeeds { is_let_off(old sheet, sheet, chosen, Ledger(old sheet)) }

  if sheet.record_count() + chosen.size > max_on_record { fail Refusal.used_up }
  books = Ledger(sheet)
  sheet.agreed = books.repayments_due()
  for at, open in chosen {
    invariant identical(sheet, Sheet {
      ..old sheet,
      dealings: sheet.dealings,
      agreed: sheet.agreed,
    })

    invariant is_let_off(old sheet, sheet, chosen[..at], books)
    invariant if (old sheet).is_sound() {
      sheet.agreed.all(repayment => repayment.is_between(sheet.families))
        and sheet.dealings.all(dealing => dealing.is_sound(sheet.families))
    }

    sheet.agreed.remove(sheet.agreed.find(open) else fail Refusal.gone)
    sheet.dealings.push(:let_off(open))
    column = family_column(open.from, sheet)
    share = books.cost_to(column)
    if let_off_so_far(open.from, sheet) > share {
      fail Refusal.over_share(sheet.families[column].name, share)
    }
  }
}

fn let_off_so_far(family: Id, sheet: Sheet) -> Int {
  claim result == total_let_off(sheet.dealings, family)

  var cents = 0
  for dealing in sheet.dealings {
    if dealing is :let_off(given_up) and given_up.from == family { cents += given_up.amount }
  }

  cents
}

fn remove_dealing(edit sheet: Sheet, at: Size) fails Refusal {
  claim if succeeds and (old sheet).is_sound() { sheet.is_sound() }

  if at >= sheet.dealings.size { fail Refusal.gone }
  sheet.dealings.remove(at)
  sheet.agreed.clear()
}
