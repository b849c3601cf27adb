// Every way in which a sheet can be edited.
import unicode
import ./cells { Cell, Heads }
import ./promises/editing { keeps_exemptions, keeps_spreads }
import ./ledger { Ledger }
import ./money { Currency, Price }
import ./promises/paying { is_let_off, is_paid_toward }
import ./postings { total_let_off }
import ./refusals { Refusal }
import ./sheet {
  Basis, Dealing, Family, Id, Kind, Payment, Receipt, Refund, Repayment, Sheet, Split, Spread,
  are_apart, follow_their_goods, has_purchase, is_name, is_note, max_families, max_id, max_lines,
  max_on_record, max_ticked, share_no_ids,
}

part proofs/changes

pub type Change =
  | replace(Sheet)
  | set_title(Text)
  | set_currency(Currency)
  | add_family(name: Text, children: Heads)
  | rename_family(Id, name: Text)
  | set_children(Id, Heads)
  | remove_family(Id)
  | add_purchase(name: Text, amount: Price, paid_by: Id, basis: Basis)
  | add_delivery(name: Text, amount: Price, paid_by: Id, brought: List<Id>, spread: Spread)
  | add_refund(name: Text, amount: Price, received_by: Id, of: Id)
  | edit_line(Id, Detail)
  | remove_line(Id)
  | set_cell(purchase: Id, family: Id, cell: Cell?)
  | set_basis(purchase: Id, basis: Basis)
  | clear_cells(purchase: Id)
  | set_brought(delivery: Id, brought: List<Id>)
  | set_spread(delivery: Id, spread: Spread)
  // `plan` is all of the repayments that were suggested, including this one.
  | tick(Repayment, plan: List<Repayment>)
  | untick(Repayment)
  | record_payment(Payment)
  | let_off(List<Repayment>)
  | remove_dealing(at: Size)

// What a receipt and a refund both have.
pub type Detail = name(Text) | amount(Price) | payer(Id)

pub spec fn is_one_fewer(after: [Repayment], before: [Repayment], gone: Repayment) -> Bool {
  before.find(gone) is some(at) and after == before.without(at)
}

// Makes a change that was asked for by someone who was looking at `seen`. On any other sheet, its
// ids could name other rows, its repayment could be paid already, and it could replace unseen work.
pub fn apply_if_seen(take saved: Sheet, seen: Sheet, change: Change) -> Sheet fails Refusal {
  claim if succeeds {
    old saved == seen and apply(old saved, change) returns changed and identical(result, changed)
  }

  claim if old saved == seen and apply(old saved, change) returns _ { succeeds }

  if saved != seen { fail Refusal.out_of_date }
  apply(saved, change)
}

// Returns the sheet with the change made.
pub fn apply(take sheet: Sheet, change: Change) -> Sheet fails Refusal {
  claim if succeeds and (old sheet).is_sound() { result.is_sound() }

  // A repayment stays on record until it's unticked, whatever else is edited.
  claim if succeeds and change is not (:tick(_, _) | :untick(_) | :replace(_)) {
    result.repaid == (old sheet).repaid
  }

  // So does a payment or a let-off, until it's removed.
  claim if succeeds
      and change is not (:record_payment(_) | :let_off(_) | :remove_dealing(_) | :replace(_)) {
    result.dealings == (old sheet).dealings
  }

  claim if succeeds and change is :remove_dealing(at) {
    at < (old sheet).dealings.size and result.dealings == (old sheet).dealings.without(at)
  }

  // These three alter no family and no row.
  claim if succeeds and change is (:record_payment(_) | :let_off(_) | :remove_dealing(_)) {
    identical(result, Sheet { ..old sheet, dealings: result.dealings, agreed: result.agreed })
  }

  // Any payment between two families is recorded, if its note fits and the record has room.
  claim if change is :record_payment(typed) {
    succeeds
        == (tidied(typed).is_sound((old sheet).families)
          and (old sheet).record_count() < max_on_record)
      and if succeeds {
        identical(result.dealings, (old sheet).dealings + [tidied(typed)])
      }
  }

  // Ticking records just that repayment, and leaves the rest of the plan, even one that's like it.
  claim if change is :tick(repayment, plan) {
    succeeds
        == (plan.has(repayment)
          and repayment.is_between((old sheet).families)
          and (old sheet).record_count() < max_on_record
          and (old sheet).total_ticked() + repayment.amount <= max_ticked)
      and if succeeds {
        identical(result, Sheet { ..old sheet, repaid: result.repaid, agreed: result.agreed })
          and result.repaid == (old sheet).repaid + [repayment]
          and is_one_fewer(result.agreed, plan, repayment)
      }
  }

  // Unticking takes just one off the record, even if another is like it.
  claim if change is :untick(repayment) {
    succeeds == (old sheet).repaid.has(repayment)
      and if succeeds {
        identical(result, Sheet { ..old sheet, repaid: result.repaid, agreed: result.agreed })
          and is_one_fewer(result.repaid, (old sheet).repaid, repayment)
          and result.agreed == (old sheet).agreed + [repayment]
      }
  }

  match change {
    :replace(replacement) if replacement.is_sound() => sheet = replacement
    :replace(_) => fail Refusal.unsound
    :set_title(title) => sheet.title = unicode.trim(title)
    :set_currency(currency) => sheet.currency = currency
    :add_family(name, children) => add_family(edit sheet, name, children)
    :rename_family(id, name) => rename_family(edit sheet, id, name)
    :set_children(id, children) => set_children(edit sheet, id, children)
    :remove_family(id) => remove_family(edit sheet, id)
    :add_purchase(name, amount, paid_by, basis) =>
      add_receipt(edit sheet, name, amount, paid_by, :purchase(Split { basis }))
    :add_delivery(name, amount, paid_by, brought, spread) =>
      add_receipt(edit sheet, name, amount, paid_by, delivery_of(brought, sheet), spread: spread)
    :add_refund(name, amount, received_by, of) =>
      add_refund(edit sheet, name, amount, received_by, of)
    :edit_line(id, detail) => edit_line(edit sheet, id, detail)
    :remove_line(id) => remove_line(edit sheet, id)
    :set_cell(purchase, family, cell) => set_cell(edit sheet, purchase, family, cell)
    :set_basis(purchase, basis) => set_basis(edit sheet, purchase, basis)
    :clear_cells(purchase) => clear_cells(edit sheet, purchase)
    :set_brought(delivery, brought) => set_brought(edit sheet, delivery, brought)
    :set_spread(delivery, spread) => set_spread(edit sheet, delivery, spread)
    :tick(repayment, plan) => tick(edit sheet, repayment, plan)
    :untick(repayment) => untick(edit sheet, repayment)
    :record_payment(payment) => record_payment(edit sheet, payment)
    :let_off(chosen) => let_off(edit sheet, chosen)
    :remove_dealing(at) => remove_dealing(edit sheet, at)
  }

  sheet
}

fn new_id(edit sheet: Sheet) -> Id fails Refusal {
  if sheet.next_id >= max_id { fail Refusal.used_up }
  sheet.next_id += 1
  sheet.next_id - 1
}

fn family_column(id: Id, sheet: Sheet) -> Size fails Refusal {
  sheet.families.find_where(family => family.id == id) else fail Refusal.gone
}

fn receipt_row(id: Id, sheet: Sheet) -> Size fails Refusal {
  sheet.receipts.find_where(receipt => receipt.id == id) else fail Refusal.gone
}

fn tidy_name(typed: Str) -> Text fails Refusal {
  claim if succeeds { is_name(result) }

  name = unicode.trim(typed)
  if name.is_empty() { fail Refusal.no_name }
  name
}

// Two families with one name would make the repayments ambiguous.
fn family_name(typed: Str, id: Id, sheet: Sheet) -> Text fails Refusal {
  name = tidy_name(typed)
  key = unicode.name_key(name)
  if sheet.families.any(other => other.id != id and unicode.name_key(other.name) == key) {
    fail Refusal.name_taken
  }

  name
}

fn add_family(edit sheet: Sheet, name: Str, children: Heads) fails Refusal {
  claim if succeeds and (old sheet).is_sound() { sheet.is_sound() }

  if sheet.families.size >= max_families { fail Refusal.too_many_families }
  id = new_id(edit sheet)
  sheet.families.push(Family { id, name: family_name(name, id, sheet), children })
}

fn rename_family(edit sheet: Sheet, id: Id, name: Str) fails Refusal {
  claim if succeeds and (old sheet).is_sound() { sheet.is_sound() }

  new_name = family_name(name, id, sheet)
  sheet.families[family_column(id, sheet)].name = new_name
}

fn set_children(edit sheet: Sheet, id: Id, children: Heads) fails Refusal {
  claim if succeeds and (old sheet).is_sound() { sheet.is_sound() }

  sheet.families[family_column(id, sheet)].children = children
}

// A family can't go while it has paid or received money, since that would vanish with it.
fn remove_family(edit sheet: Sheet, id: Id) fails Refusal {
  claim if succeeds and (old sheet).is_sound() { sheet.is_sound() }
  claim if succeeds { keeps_exemptions(old sheet, sheet, :remove_family(id)) }
  claim if succeeds { keeps_spreads(old sheet, sheet, :remove_family(id)) }

  if has_paid(id, sheet) { fail Refusal.family_has_paid }
  if has_dealings(id, sheet) { fail Refusal.family_on_record }

  column = family_column(id, sheet)
  sheet.families.remove(column)
  spec before = sheet
  for at, edit receipt in sheet.receipts {
    invariant is_part_done(before, sheet, at, (was, now) => has_lost_cell(was, now, id))

    if edit receipt.kind is :purchase(split) { split.cells.retain((family, _) => family != id) }
  }

  proof sound_without_family(old sheet, before, sheet, column)
}

fn has_paid(id: Id, sheet: Sheet) -> Bool {
  sheet.receipts.any(receipt => receipt.paid_by == id)
    or sheet.receipts.any(receipt => receipt.refunds.any(refund => refund.received_by == id))
    or sheet.repaid.any(repayment => repayment.involves(id))
}

fn has_dealings(id: Id, sheet: Sheet) -> Bool {
  sheet.dealings.any(dealing => dealing.repayment().involves(id))
}

fn new_line_id(edit sheet: Sheet, payer: Id) -> Id fails Refusal {
  if sheet.family(payer) is none { fail Refusal.gone }
  if sheet.line_count() >= max_lines { fail Refusal.too_many_lines }
  new_id(edit sheet)
}

fn add_receipt(
  edit sheet: Sheet,
  name: Str,
  amount: Price,
  paid_by: Id,
  take kind: Kind,
  spread: Spread = :by_goods,
) fails Refusal {
  proved require match kind {
    :purchase(split) => split.cells.is_empty()
    :delivery(brought) => every id in brought { has_purchase(sheet.receipts, id) }
  }

  claim if succeeds and (old sheet).is_sound() { sheet.is_sound() }

  id = new_line_id(edit sheet, paid_by)
  sheet.receipts.push(Receipt { id, name: tidy_name(name), amount, paid_by, kind, spread })
}

fn add_refund(edit sheet: Sheet, name: Str, amount: Price, received_by: Id, of: Id) fails Refusal {
  claim if succeeds and (old sheet).is_sound() { sheet.is_sound() }

  id = new_line_id(edit sheet, received_by)
  refund = Refund { id, name: tidy_name(name), amount, received_by }
  row = receipt_row(of, sheet)
  sheet.receipts[row].refunds.push(refund)

  // The new id is in no other receipt, so this one is still apart from them.
  prove if (old sheet).is_sound() {
    every at, other in sheet.receipts { at == row or not other.has_line(id) }
  }

  prove if (old sheet).is_sound() {
    every at, other in sheet.receipts {
      at == row
        or if at < row {
          are_apart(other, sheet.receipts[row])
        } else {
          are_apart(sheet.receipts[row], other)
        }
    }
  }

  prove if (old sheet).is_sound() {
    share_no_ids(sheet.receipts) and follow_their_goods(sheet.receipts)
  }
}

fn edit_line(edit sheet: Sheet, id: Id, detail: Detail) fails Refusal {
  claim if succeeds and (old sheet).is_sound() { sheet.is_sound() }

  if detail is :payer(payer) and sheet.family(payer) is none { fail Refusal.gone }
  for edit receipt in sheet.receipts {
    if receipt.id == id {
      return set_detail(edit receipt.name, edit receipt.amount, edit receipt.paid_by, detail)
    }

    for edit refund in receipt.refunds {
      if refund.id == id {
        return set_detail(edit refund.name, edit refund.amount, edit refund.received_by, detail)
      }
    }
  }

  fail Refusal.gone
}

fn set_detail(edit name: Text, edit amount: Price, edit payer: Id, detail: Detail) fails Refusal {
  match detail {
    :name(typed) => name = tidy_name(typed)
    :amount(price) => amount = price
    :payer(id) => payer = id
  }
}

// A receipt takes its refunds with it, and leaves any delivery that brought it.
fn remove_line(edit sheet: Sheet, id: Id) {
  claim if (old sheet).is_sound() { sheet.is_sound() }
  claim keeps_exemptions(old sheet, sheet, :remove_line(id))
  claim keeps_spreads(old sheet, sheet, :remove_line(id))

  sheet.receipts.retain(receipt => receipt.id != id)
  spec before = sheet
  for at, edit receipt in sheet.receipts {
    // The receipts so far have lost every mention of the line, and nothing else.
    invariant is_part_done(before, sheet, at, (was, now) => has_lost_line(was, now, id))
    invariant sheet.line_count() <= before.line_count()

    receipt.refunds.retain(refund => refund.id != id)
    if edit receipt.kind is :delivery(brought) { brought.retain(purchase => purchase != id) }
  }

  proof sound_without_line(old sheet, before, sheet, id)
}

fn edit_split(edit sheet: Sheet, purchase: Id, change: fn(edit Split)) fails Refusal {
  row = receipt_row(purchase, sheet)
  if edit sheet.receipts[row].kind is :purchase(split) { return change(edit split) }
  fail Refusal.gone
}

fn set_basis(edit sheet: Sheet, purchase: Id, basis: Basis) fails Refusal {
  claim if succeeds and (old sheet).is_sound() { sheet.is_sound() }

  edit_split(edit sheet, purchase, split => split.basis = basis)
}

fn clear_cells(edit sheet: Sheet, purchase: Id) fails Refusal {
  claim if succeeds and (old sheet).is_sound() { sheet.is_sound() }

  edit_split(edit sheet, purchase, split => split.cells.clear())
}

fn set_cell(edit sheet: Sheet, purchase: Id, family: Id, typed: Cell?) fails Refusal {
  claim if succeeds and (old sheet).is_sound() { sheet.is_sound() }

  if sheet.family(family) is none { fail Refusal.gone }
  edit_split(edit sheet, purchase, split => match typed {
    some(cell) => split.cells[family] = cell
    none => split.cells.retain((other, _) => other != family)
  })
}

fn delivery_of(brought: [Id], sheet: Sheet) -> Kind {
  :delivery(sheet.purchases().map(purchase => purchase.id).filter(id => brought.has(id)))
}

// A delivery has to come after all that it brought, so it may move down the sheet.
fn set_brought(edit sheet: Sheet, delivery: Id, brought: [Id]) fails Refusal {
  claim if succeeds and (old sheet).is_sound() { sheet.is_sound() }

  row = receipt_row(delivery, sheet)
  if sheet.receipts[row].kind is :purchase(_) { fail Refusal.gone }

  var moved = sheet.receipts.remove(row)
  moved.kind = delivery_of(brought, sheet)
  last_brought = sheet.receipts.find_last_where(receipt => brought.has(receipt.id))
  place = if last_brought is some(last) { max(row, last + 1) } else { row }
  sheet.receipts.insert(place, moved)
  proof sound_after_moving(old sheet, sheet, row, place, sheet.receipts[place])
}

fn set_spread(edit sheet: Sheet, delivery: Id, spread: Spread) fails Refusal {
  claim if succeeds and (old sheet).is_sound() { sheet.is_sound() }

  row = receipt_row(delivery, sheet)
  if sheet.receipts[row].kind is :purchase(_) { fail Refusal.gone }
  sheet.receipts[row].spread = spread
}

fn tick(edit sheet: Sheet, repayment: Repayment, plan: [Repayment]) fails Refusal {
  claim if succeeds and (old sheet).is_sound() { sheet.is_sound() }

  at = plan.find(repayment) else fail Refusal.gone
  if not repayment.is_between(sheet.families) { fail Refusal.gone }
  if sheet.record_count() >= max_on_record { fail Refusal.used_up }
  if sheet.total_ticked() + repayment.amount > max_ticked { fail Refusal.used_up }
  sheet.repaid.push(repayment)
  sheet.agreed = plan
  sheet.agreed.remove(at)
}

fn untick(edit sheet: Sheet, repayment: Repayment) fails Refusal {
  claim if succeeds and (old sheet).is_sound() { sheet.is_sound() }

  sheet.repaid.remove(sheet.repaid.find(repayment) else fail Refusal.gone)
  sheet.agreed.push(repayment)
}

fn tidied(typed: Payment) -> Dealing {
  :payment(Payment { ..typed, note: unicode.trim(typed.note) })
}

fn record_payment(edit sheet: Sheet, typed: Payment) fails Refusal {
  claim if succeeds and (old sheet).is_sound() { sheet.is_sound() }
  claim if succeeds {
    is_paid_toward(sheet.agreed, Ledger(old sheet).repayments_due(), tidied(typed).repayment())
  }

  dealing = tidied(typed)
  if typed.from == typed.to { fail Refusal.same_family }
  if not dealing.repayment().is_between(sheet.families) { fail Refusal.gone }
  if not is_note(dealing.note()) { fail Refusal.long_note }
  if sheet.record_count() >= max_on_record { fail Refusal.used_up }
  sheet.agreed = still_agreed(Ledger(sheet).repayments_due(), dealing.repayment())
  sheet.dealings.push(dealing)
}

// A sum that's paid toward one repayment leaves the others. Any other sum leaves nothing agreed, so
// the ledger works the plan out afresh.
fn still_agreed(take plan: List<Repayment>, paid: Repayment) -> List<Repayment> {
  claim is_paid_toward(result, old plan, paid)

  at = plan.find_where(open => open.covers(paid)) else return []
  if plan[at].amount == paid.amount { plan.remove(at) } else { plan[at].amount -= paid.amount }
  plan
}

fn let_off(edit sheet: Sheet, chosen: [Repayment]) fails Refusal {
  claim if succeeds and (old sheet).is_sound() { sheet.is_sound() }
  claim identical(sheet, Sheet { ..old sheet, dealings: sheet.dealings, agreed: sheet.agreed })
  claim if succeeds { is_let_off(old sheet, sheet, chosen, Ledger(old sheet)) }

  if sheet.record_count() + chosen.size > max_on_record { fail Refusal.used_up }
  books = Ledger(sheet)
  sheet.agreed = books.repayments_due()
  for at, open in chosen {
    invariant identical(sheet, Sheet {
      ..old sheet,
      dealings: sheet.dealings,
      agreed: sheet.agreed,
    })

    invariant is_let_off(old sheet, sheet, chosen[..at], books)
    invariant if (old sheet).is_sound() {
      sheet.agreed.all(repayment => repayment.is_between(sheet.families))
        and sheet.dealings.all(dealing => dealing.is_sound(sheet.families))
    }

    sheet.agreed.remove(sheet.agreed.find(open) else fail Refusal.gone)
    sheet.dealings.push(:let_off(open))
    column = family_column(open.from, sheet)
    share = books.cost_to(column)
    if let_off_so_far(open.from, sheet) > share {
      fail Refusal.over_share(sheet.families[column].name, share)
    }
  }
}

fn let_off_so_far(family: Id, sheet: Sheet) -> Int {
  claim result == total_let_off(sheet.dealings, family)

  var cents = 0
  for dealing in sheet.dealings {
    if dealing is :let_off(given_up) and given_up.from == family { cents += given_up.amount }
  }

  cents
}

fn remove_dealing(edit sheet: Sheet, at: Size) fails Refusal {
  claim if succeeds and (old sheet).is_sound() { sheet.is_sound() }

  if at >= sheet.dealings.size { fail Refusal.gone }
  sheet.dealings.remove(at)
  sheet.agreed.clear()
}
