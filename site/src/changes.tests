import json
import ./generated { Edit, Pick, SmallPrice, edited }
import ./helpers { letting_off, payment, three, with_hall }
import ./sample
import ./statements

// The example's ids: its families are 1 to 4, the bags 8, the balloons 9 and their delivery 11.
fn after(changes: [Change]) -> Sheet {
  var sheet = sample.party
  for change in changes { sheet = apply(sheet, change) }
  sheet
}

expect after([:add_family(" park ", 1)]) fails Refusal.name_taken
expect after([:rename_family(3, "PARK")]).families[2].name == "PARK"
expect after([:edit_line(10, :name("  "))]) fails Refusal.no_name
expect after([:remove_line(8), :set_cell(8, 1, none)]) fails Refusal.gone

test "a family can't be removed while it has paid, been refunded or repaid" {
  expect after([:remove_family(4)]) fails Refusal.family_has_paid
  expect after([
    :remove_line(7), :edit_line(10, :payer(4)), :remove_family(4),
  ]) fails Refusal.family_has_paid
  debt = Repayment { from: 4, to: 1, amount: 100 }
  expect after([
    :remove_line(7),
    :tick(debt, [debt]),
    :remove_family(4),
  ]) fails Refusal.family_has_paid
  expect after([:remove_line(7), :remove_family(4)]).families.size == 3
}

test "a removed receipt takes its refunds, and leaves its delivery" {
  sheet = after([:remove_line(9)])
  expect sheet.line_count() == 5 and sheet.receipt(11)?.kind == some(:delivery([8]))
}

test "a delivery moves below a later purchase that it brought" {
  hats = Change.add_purchase("Hats", 500, 1, :equal)
  expect after([hats, hats, :set_brought(11, [12, 5])]).receipts.map(receipt => receipt.id)
    == [5, 6, 7, 8, 9, 12, 11, 13]
  expect after([hats, :set_brought(11, [5])]).receipts.map(receipt => receipt.id)
    == [5, 6, 7, 8, 9, 11, 12]
}

test "unticking a repayment puts it back in the plan that people had begun on" {
  begun: List<Repayment> = [
    Repayment { from: 3, to: 1, amount: 42_65 },
    Repayment { from: 4, to: 1, amount: 56_26 },
    Repayment { from: 3, to: 2, amount: 46_89 },
  ]
  expect Ledger(after([:tick(begun[2], begun), :untick(begun[2])])).repayments_due() == begun
}

test "of two repayments that are alike, just one is ticked or unticked" {
  twin = Repayment { from: 3, to: 1, amount: 20_00 }
  once = after([:tick(twin, [twin, twin])])
  expect once.repaid == [twin] and once.agreed == [twin]
  twice = apply(once, :tick(twin, [twin]))
  expect twice.repaid == [twin, twin] and apply(twice, :untick(twin)) == once
}

test "a delivery at the top that's given nothing stays there" {
  gone = [5, 6, 7, 8, 9].map(id => Change.remove_line(id))
  sheet = after(gone + [:add_purchase("Hats", 500, 1, :equal), :set_brought(11, [8])])
  expect sheet.receipts.map(receipt => receipt.id) == [11, 12]
}

test "a tick from a tab that hasn't heard of a family's removal is refused" {
  debt = Repayment { from: 4, to: 1, amount: 100 }
  expect after([:remove_line(7), :remove_family(4), :tick(debt, [debt])]) fails Refusal.gone
}

test "a sheet from a link can't be edited into one that wouldn't read back" {
  nearly_full = Sheet {
    ..sample.party,
    next_id: max_id - 1,
    repaid: [Repayment { from: 1, to: 2, amount: max_ticked - 1 }],
  }

  cent = Repayment { from: 2, to: 1, amount: 1 }
  filling: List<Change> = [:replace(nearly_full), :add_family("Quinn", 1), :tick(cent, [cent])]
  expect sheet.read(json.encode(after(filling))) is not none
  expect after(filling + [:add_family("Reyes", 1)]) fails Refusal.used_up
  expect after(filling + [:tick(cent, [cent])]) fails Refusal.used_up
  expect after([:replace(Sheet { ..sample.party, next_id: 3 })]) fails Refusal.unsound
}

test "each kind of edit changes what it names, and nothing else" {
  var wanted = sample.party, changes = List<Change>()
  changes.extend([:set_title(" Pirates "), :set_currency(:euro)])
  (wanted.title, wanted.currency) = ("Pirates", :euro)
  changes.extend([:rename_family(2, " Lind "), :set_children(2, 5)])
  wanted.families[1] = Family { id: 2, name: "Lind", children: 5 }
  changes.extend([
    :edit_line(6, :name("Clown")), :edit_line(6, :amount(7)), :edit_line(7, :payer(1)),
  ])
  (wanted.receipts[1].name, wanted.receipts[1].amount, wanted.receipts[2].paid_by) = ("Clown", 7, 1)
  changes.extend([
    :edit_line(10, :name("Burst")), :edit_line(10, :amount(8)), :edit_line(10, :payer(2)),
  ])
  wanted.receipts[4].refunds[0] = Refund { id: 10, name: "Burst", amount: 8, received_by: 2 }
  changes.extend([:clear_cells(8), :set_basis(8, :equal), :set_cell(7, 2, none)])
  (wanted.receipts[2].kind, wanted.receipts[3].kind) = (:purchase(Split {}), :purchase(Split {}))
  changes.extend([:set_cell(6, 2, none), :remove_family(4)])
  wanted.families.remove(3)
  wanted.receipts[1].kind = :purchase(Split {})
  expect after(changes) == wanted
}

// The most families, with the most children, share some purchases and a delivery of them all.
fn delivered_to_a_crowd(purchases: Size, price: Price, spread: Spread) -> Sheet {
  var sheet = Sheet {}
  for number in 0..max_families { sheet = apply(sheet, :add_family("Family {number}", 99)) }
  for _ in 0..purchases {
    sheet = apply(sheet, :add_purchase("Pony", price, 1, :children))
  }

  brought = sheet.receipts.map(receipt => receipt.id)
  apply(sheet, :add_delivery("Ship", money.max_cents, 2, brought, spread))
}

test "a full sheet of the largest receipts can be delivered and settled, and takes no more" {
  sheet = delivered_to_a_crowd(max_lines - 1, money.max_cents, each(Spread.by_goods, :equal))
  expect Ledger(sheet).total() == max_lines * money.max_cents
    and Ledger(sheet).plan.size == max_families - 1
  expect apply(sheet, :add_family("One more", 1)) fails Refusal.too_many_families
  expect apply(sheet, :add_refund("One more", 1, 1, 41)) fails Refusal.too_many_lines
}

test "the largest purchase, and the delivery of a full sheet, can be refunded by either rule" {
  var sheet = delivered_to_a_crowd(max_lines - 5, 999_999_60, each(Spread.by_goods, :equal))
  for (amount, of) in [(999_999_20, 535), (39, 535), (999_999_60, 536), (39, 536)] {
    sheet = apply(sheet, :add_refund("Refund", Price(amount), 1, of))
  }

  refunds = Ledger(sheet).lines.filter(line => line.is_refund())
  expect sheet.line_count() == max_lines
  expect refunds.map(line => (line.share(0), line.source)) == [
    (24_999_98, :refund(535, some(:original_split))),
    (1, :refund(535, some(:what_is_left))),
    (24_999_99, :refund(536, some(:original_split))),
    (1, :refund(536, some(:what_is_left))),
  ]
}

test "40 families can settle up 25 times, and a record of 1,000 repayments takes no more" {
  var busy = Sheet {}
  for number in 0..40 { busy = apply(busy, :add_family("Family {number}", 1)) }
  for _ in 0..25 {
    busy = apply(busy, :add_purchase("Hall", 400_00, 1, :equal))
    plan = Ledger(busy).repayments_due()
    for repayment in plan { busy = apply(busy, :tick(repayment, plan)) }
  }

  expect busy.repaid.size == 975 and Ledger(busy).plan.is_empty()
  cent = Repayment { from: 2, to: 1, amount: 1 }
  for _ in 975..1_000 { busy = apply(busy, :tick(cent, [cent])) }
  expect sheet.read(json.encode(busy)) == busy
  expect apply(busy, :tick(cent, [cent])) fails Refusal.used_up
}

test "ticking the repayments in any order never alters the rest, and ends at zero" (
  edits: List<Edit>,
  pick: Pick,
) {
  var sheet = edited(edits), plan = Ledger(sheet).repayments_due()
  while not plan.is_empty() {
    at = pick % plan.size
    sheet = apply(sheet, :tick(plan[at], plan))
    plan.remove(at)
    expect Ledger(sheet).repayments_due() == plan
  }

  expect Ledger(sheet).balances.all(balance => balance == 0)
}

test "unticking a repayment straight away brings back the same list" (
  edits: List<Edit>,
  pick: Pick,
) {
  sheet = edited(edits)
  plan = Ledger(sheet).repayments_due()
  if plan.is_empty() { return }
  paid = plan[pick % plan.size]
  again = Ledger(apply(apply(sheet, :tick(paid, plan)), :untick(paid))).repayments_due()
  expect again.size == plan.size and plan.all(repayment => again.has(repayment))
}

test "every statement adds up to its family's balance" (edits: List<Edit>) {
  sheet = edited(edits)
  books = Ledger(sheet)
  for column, balance in books.balances {
    expect statements.statement(column, books, sheet).sum(section => section.total()) == balance
  }
}

test "a delivery only lists purchases that are above it" (edits: List<Edit>) {
  var above = List<Id>()
  for receipt in edited(edits).receipts {
    match receipt.kind {
      :purchase(_) => above.push(receipt.id)
      :delivery(brought) => expect brought.all(id => above.has(id))
    }
  }
}

test "an edited sheet reads back as it was saved" (edits: List<Edit>) {
  saved = edited(edits)
  expect sheet.read(json.encode(saved)) == saved
}

test "a payment needs two families that are on the sheet, and a note of at most 60 characters" {
  expect after([payment(2, 2, 1)]) fails Refusal.same_family
  expect after([payment(2, 77, 1)]) fails Refusal.gone
  for character in ["n", "e\u{301}", "🎈", "👍🏽"] {
    longest = character.repeat(60)
    expect after([payment(2, 1, 1, note: " {longest} ")]).dealings[0].note() == longest
    expect after([payment(2, 1, 1, note: character.repeat(61))]) fails Refusal.long_note
  }
}

test "a family can't be removed while a payment names it" {
  paid = each(payment(4, 1, 1), payment(1, 4, 1))
  expect after([:remove_line(7), paid, :remove_family(4)]) fails Refusal.family_on_record
  expect after([:remove_line(7), paid, :remove_dealing(0), :remove_family(4)]).families.size == 3
}

test "payments and ticks share the record's limit" {
  cent = Repayment { from: 2, to: 1, amount: 1 }
  nearly_full = Change.replace(Sheet { ..sample.party, repaid: List.filled(999, cent) })
  last = each(payment(2, 1, 1), :tick(cent, [cent]))
  expect after([nearly_full, last]).record_count() == 1_000
  expect after([nearly_full, last, payment(2, 1, 1)]) fails Refusal.used_up
  expect after([nearly_full, last, :tick(cent, [cent])]) fails Refusal.used_up
}

test "paying part or all of a repayment shrinks just that one" (
  edits: List<Edit>,
  pick: Pick,
  most: SmallPrice,
) {
  sheet = edited(edits)
  var plan = Ledger(sheet).repayments_due()
  if plan.is_empty() { return }
  at = pick % plan.size
  amount = Price(min(most, plan[at].amount))
  paid = apply(sheet, payment(plan[at].from, plan[at].to, amount))
  if amount == plan[at].amount { plan.remove(at) } else { plan[at].amount -= amount }
  expect Ledger(paid).repayments_due() == plan
}

test "trying a payment out gives the repayments that recording it does" (
  edits: List<Edit>,
  from: Pick,
  to: Pick,
  amount: SmallPrice,
) {
  sheet = edited(edits)
  tried = Payment { from, to, amount }
  paid = apply(sheet, :record_payment(tried)) catch _ {
    expect due_after(sheet, tried) fails _
    return
  }

  expect due_after(sheet, tried) == Ledger(paid).repayments_due()
}

test "a list that was kept gives way to a shorter one at any other payment, or at a removal" {
  part = payment(3, 1, 42_65)
  expect Ledger(after([part])).plan.size == 3
  expect Ledger(after([part, payment(1, 2, 1), payment(2, 1, 1)])).plan.size == 2
  expect Ledger(after([part, payment(4, 1, 1), :remove_dealing(1)])).plan.size == 2
  expect after([part, :remove_dealing(1)]) fails Refusal.gone
}

test "only an open repayment can be let off, and only once" {
  open = Repayment { from: 4, to: 1, amount: 9_37 }
  expect after([:let_off([open])]).dealings == [:let_off(open)]
  expect after([:let_off([open, open])]) fails Refusal.gone
  expect after([letting_off(4, 1, 9_36)]) fails Refusal.gone
}

test "neither family of a let-off can be removed, even while it counts for nothing" {
  sheet = with_hall(three, 90_00, edits: [letting_off(2, 1, 30_00), :remove_line(4)])
  expect apply(sheet, :remove_family(each(1, 2))) fails Refusal.family_on_record
  expect apply(sheet, :remove_family(3)).families.size == 2
}

test "let-offs that each fit a family's share are refused if together they don't" {
  sheet = with_hall(three, 1_50, edits: [payment(2, 3, 90)])
  plan = Ledger(sheet).repayments_due()
  expect plan
    == [Repayment { from: 3, to: 1, amount: 1_00 }, Repayment { from: 3, to: 2, amount: 40 }]
  part_paid = apply(sheet, payment(3, 1, 60))
  both = Ledger(part_paid).repayments_due()
  expect apply(part_paid, :let_off([both[each(0, 1)]])).dealings.size == 3
  expect apply(part_paid, :let_off(both)) fails Refusal.over_share("Cruz", 50)
}

test "a let-off leaves the other repayments, and is refused just if it's over the share" (
  edits: List<Edit>,
  pick: Pick,
) {
  sheet = edited(edits)
  books = Ledger(sheet)
  var plan = books.repayments_due()
  if plan.is_empty() { return }
  column = books.plan[pick % plan.size].from
  open = plan.remove(pick % plan.size)
  used = books.let_offs().filter(posting => posting.from == column).sum(posting => posting.cents)
  if used + open.amount > books.cost_to(column) {
    expect apply(sheet, :let_off([open])) fails Refusal.over_share(_, _)
    return
  }

  now = Ledger(apply(sheet, :let_off([open])))
  expect now.repayments_due() == plan and now.posted.last()?.cents == Int(open.amount)
  expect now.handed_over_by(column) == books.handed_over_by(column)
}

test "a link that's full of the largest let-offs counts them for no more than the share" {
  huge = Dealing.let_off(Repayment { from: 4, to: 1, amount: money.max_owed })
  sheet = after([
    :replace(Sheet { ..sample.party, dealings: List.filled(998, huge) }),
    payment(2, 4, 500_00),
  ])
  books = Ledger(sheet)
  expect books.let_off_for(3) == 120_26
  expect apply(
    sheet,
    :let_off(books.repayments_due().filter(open => open.from == 4)),
  ) fails Refusal.over_share("Rivera", 120_26)
}
