// Every way in which a sheet can be edited. The edits themselves are in this module's parts, where
// they're private, so that a changed sheet can only come from `apply`.
import unicode
import ./cells { Cell, Heads }
import ./promises/editing { keeps_exemptions, keeps_spreads }
import ./ledger { Ledger }
import ./money { Currency, Price }
import ./promises/paying { is_let_off, is_paid_toward }
import ./postings { total_let_off }
import ./refusals { Refusal }
import ./sheet {
  Basis, Dealing, Family, Id, Kind, Payment, Receipt, Refund, Repayment, Sheet, Split, Spread,
  are_apart, follow_their_goods, has_purchase, is_name, is_note, max_families, max_id, max_lines,
  max_on_record, max_ticked, share_no_ids,
}

part changes/families, changes/rows, changes/record, proofs/changes

pub type Change =
  | replace(Sheet)
  | set_title(Text)
  | set_currency(Currency)
  | add_family(name: Text, children: Heads)
  | rename_family(Id, name: Text)
  | set_children(Id, Heads)
  | remove_family(Id)
  | add_purchase(name: Text, amount: Price, paid_by: Id, basis: Basis)
  | add_delivery(name: Text, amount: Price, paid_by: Id, brought: List<Id>, spread: Spread)
  | add_refund(name: Text, amount: Price, received_by: Id, of: Id)
  | edit_line(Id, Detail)
  | remove_line(Id)
  | set_cell(purchase: Id, family: Id, cell: Cell?)
  | set_basis(purchase: Id, basis: Basis)
  | clear_cells(purchase: Id)
  | set_brought(delivery: Id, brought: List<Id>)
  | set_spread(delivery: Id, spread: Spread)
  // `plan` is all of the repayments that were suggested, including this one.
  | tick(Repayment, plan: List<Repayment>)
  | untick(Repayment)
  | record_payment(Payment)
  | let_off(List<Repayment>)
  | remove_dealing(at: Size)

// What a receipt and a refund both have.
pub type Detail = name(Text) | amount(Price) | payer(Id)

// Makes a change that was asked for by someone who was looking at `seen`. On any other sheet, its
// ids could name other rows, its repayment could be paid already, and it could replace unseen work.
pub fn apply_if_seen(take saved: Sheet, seen: Sheet, change: Change) -> Sheet fails Refusal {
  claim if succeeds {
    old saved == seen and apply(old saved, change) returns changed and identical(result, changed)
  }

  claim if old saved == seen and apply(old saved, change) returns _ { succeeds }

  if saved != seen { fail Refusal.out_of_date }
  apply(saved, change)
}

// Returns the sheet with the change made.
pub fn apply(take sheet: Sheet, change: Change) -> Sheet fails Refusal {
  claim if succeeds and (old sheet).is_sound() { result.is_sound() }

  // A repayment stays on record until it's unticked, whatever else is edited.
  claim if succeeds and change is not (:tick(_, _) | :untick(_) | :replace(_)) {
    result.repaid == (old sheet).repaid
  }

  // So does a payment or a let-off, until it's removed.
  claim if succeeds
      and change is not (:record_payment(_) | :let_off(_) | :remove_dealing(_) | :replace(_)) {
    result.dealings == (old sheet).dealings
  }

  claim if succeeds and change is :remove_dealing(at) {
    at < (old sheet).dealings.size and result.dealings == (old sheet).dealings.without(at)
  }

  // These three alter no family and no row.
  claim if succeeds and change is (:record_payment(_) | :let_off(_) | :remove_dealing(_)) {
    identical(result, Sheet { ..old sheet, dealings: result.dealings, agreed: result.agreed })
  }

  // Any payment between two families is recorded, if its note fits and the record has room.
  claim if change is :record_payment(typed) {
    succeeds
        == (tidied(typed).is_sound((old sheet).families)
          and (old sheet).record_count() < max_on_record)
      and if succeeds {
        identical(result.dealings, (old sheet).dealings + [tidied(typed)])
      }
  }

  // Ticking records just that repayment, and leaves the rest of the plan, even one that's like it.
  claim if change is :tick(repayment, plan) {
    succeeds
        == (plan.has(repayment)
          and repayment.is_between((old sheet).families)
          and (old sheet).record_count() < max_on_record
          and (old sheet).total_ticked() + repayment.amount <= max_ticked)
      and if succeeds {
        identical(result, Sheet { ..old sheet, repaid: result.repaid, agreed: result.agreed })
          and result.repaid == (old sheet).repaid + [repayment]
          and is_one_fewer(result.agreed, plan, repayment)
      }
  }

  // Unticking takes just one off the record, even if another is like it.
  claim if change is :untick(repayment) {
    succeeds == (old sheet).repaid.has(repayment)
      and if succeeds {
        identical(result, Sheet { ..old sheet, repaid: result.repaid, agreed: result.agreed })
          and is_one_fewer(result.repaid, (old sheet).repaid, repayment)
          and result.agreed == (old sheet).agreed + [repayment]
      }
  }

  match change {
    :replace(replacement) if replacement.is_sound() => sheet = replacement
    :replace(_) => fail Refusal.unsound
    :set_title(title) => sheet.title = unicode.trim(title)
    :set_currency(currency) => sheet.currency = currency
    :add_family(name, children) => add_family(edit sheet, name, children)
    :rename_family(id, name) => rename_family(edit sheet, id, name)
    :set_children(id, children) => set_children(edit sheet, id, children)
    :remove_family(id) => remove_family(edit sheet, id)
    :add_purchase(name, amount, paid_by, basis) =>
      add_receipt(edit sheet, name, amount, paid_by, :purchase(Split { basis }))
    :add_delivery(name, amount, paid_by, brought, spread) =>
      add_receipt(edit sheet, name, amount, paid_by, delivery_of(brought, sheet), spread: spread)
    :add_refund(name, amount, received_by, of) =>
      add_refund(edit sheet, name, amount, received_by, of)
    :edit_line(id, detail) => edit_line(edit sheet, id, detail)
    :remove_line(id) => remove_line(edit sheet, id)
    :set_cell(purchase, family, cell) => set_cell(edit sheet, purchase, family, cell)
    :set_basis(purchase, basis) => set_basis(edit sheet, purchase, basis)
    :clear_cells(purchase) => clear_cells(edit sheet, purchase)
    :set_brought(delivery, brought) => set_brought(edit sheet, delivery, brought)
    :set_spread(delivery, spread) => set_spread(edit sheet, delivery, spread)
    :tick(repayment, plan) => tick(edit sheet, repayment, plan)
    :untick(repayment) => untick(edit sheet, repayment)
    :record_payment(payment) => record_payment(edit sheet, payment)
    :let_off(chosen) => let_off(edit sheet, chosen)
    :remove_dealing(at) => remove_dealing(edit sheet, at)
  }

  sheet
}

fn new_id(edit sheet: Sheet) -> Id fails Refusal {
  if sheet.next_id >= max_id { fail Refusal.used_up }
  sheet.next_id += 1
  sheet.next_id - 1
}

fn family_column(id: Id, sheet: Sheet) -> Size fails Refusal {
  sheet.families.find_where(family => family.id == id) else fail Refusal.gone
}

fn tidy_name(typed: Str) -> Text fails Refusal {
  claim if succeeds { is_name(result) }

  name = unicode.trim(typed)
  if name.is_empty() { fail Refusal.no_name }
  name
}
