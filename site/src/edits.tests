// The claims let an edit of the grid do anything that keeps the sheet sound and its exemptions in
// place. This lists a sheet's facts, and checks which of them each edit alters.
import ./cell_text
import ./cells { Cell, Heads }
import ./changes { Change }
import ./generated { Edit, Pick, edited }
import ./money { Price }
import ./refusals { Refusal }
import ./sheet { Basis, Id, Sheet, Spread }

// `other` is the family that a cell is for, the purchase that was delivered, or the receipt that
// was refunded.
data Fact { of: Id, what: Text, other: Id = 0, value: Text = "" }

fn line_facts(of: Id, name: Str, amount: Price, payer: Id) -> List<Fact> {
  [
    Fact { of, what: "name", value: name },
    Fact { of, what: "amount", value: "{amount}" },
    Fact { of, what: "payer", value: "{payer}" },
  ]
}

fn facts_of(sheet: Sheet) -> List<Fact> {
  var facts = List<Fact>()
  for family in sheet.families {
    facts.push(Fact { of: family.id, what: "name", value: family.name })
    facts.push(Fact { of: family.id, what: "children", value: "{family.children}" })
  }

  for receipt in sheet.receipts {
    of = receipt.id
    facts.append(line_facts(of, receipt.name, receipt.amount, receipt.paid_by))
    match receipt.kind {
      :purchase(split) => {
        facts.push(Fact { of, what: "basis", value: split.basis.name })
        for other, cell in split.cells {
          facts.push(Fact { of, what: "cell", other, value: cell_text.write(cell, :dollar) })
        }
      }
      :delivery(brought) => {
        facts.push(Fact { of, what: "spread", value: receipt.spread.name })
        facts.append(brought.map(other => Fact { of, what: "brought", other }))
      }
    }

    for refund in receipt.refunds {
      facts.append(line_facts(refund.id, refund.name, refund.amount, refund.received_by))
      facts.push(Fact { of: refund.id, what: "refunds", other: of })
    }
  }

  facts
}

fn sorted(facts: [Fact]) -> List<Fact> {
  facts.sorted_by(fact => (fact.of, fact.what[..], fact.other))
}

fn expect_change(sheet: Sheet, change: Change, gains: [Fact], loses: fn(Fact) -> Bool) {
  wanted = facts_of(sheet).filter(fact => not loses(fact)) + gains
  expect sorted(facts_of(changes.apply(sheet, change))) == sorted(wanted)
}

fn expect_setting(sheet: Sheet, change: Change, set: Fact) {
  expect_change(sheet, change, [set], fact => fact == Fact { ..set, value: fact.value })
}

fn one_of(ids: [Id], pick: Pick) -> Id? {
  if ids.is_empty() { none } else { ids[pick % ids.size] }
}

fn family_in(sheet: Sheet, pick: Pick) -> Id? {
  one_of(sheet.families.map(family => family.id), pick)
}

fn purchase_in(sheet: Sheet, pick: Pick) -> Id? {
  one_of(sheet.purchases().map(row => row.id), pick)
}

test "an edit of a purchase's cells alters just those" (
  edits: List<Edit>,
  row: Pick,
  column: Pick,
  cell: Cell,
  basis: Basis,
) {
  sheet = edited(edits)
  (some(of), some(family)) = (purchase_in(sheet, row), family_in(sheet, column)) else return
  typed = Fact { of, what: "cell", other: family, value: cell_text.write(cell, :dollar) }
  expect_setting(sheet, :set_cell(of, family, cell), typed)
  expect_setting(sheet, :set_basis(of, basis), Fact { of, what: "basis", value: basis.name })
  expect_change(
    sheet,
    :set_cell(of, family, none),
    [],
    fact => fact.of == of and fact.other == family,
  )
  expect_change(sheet, :clear_cells(of), [], fact => fact.of == of and fact.what == "cell")
}

test "an edit of a row alters just that row, and what hangs on it" (
  edits: List<Edit>,
  row: Pick,
  column: Pick,
  amount: Price,
) {
  sheet = edited(edits)
  ids = sheet.receipts.flat_map(receipt => receipt.refunds.map(refund => refund.id) + [receipt.id])
  (some(of), some(payer)) = (one_of(ids, row), family_in(sheet, column)) else return
  expect_setting(sheet, :edit_line(of, :name(" Clown ")), Fact { of, what: "name", value: "Clown" })
  expect_setting(sheet, :edit_line(of, :amount(amount)), Fact {
    of,
    what: "amount",
    value: "{amount}",
  })

  expect_setting(sheet, :edit_line(of, :payer(payer)), Fact { of, what: "payer", value: "{payer}" })
  refunds = sheet.receipt(of)?.refunds.map(refund => refund.id) else []
  expect_change(
    sheet,
    :remove_line(of),
    [],
    fact => fact.of == of or fact.other == of or refunds.has(fact.of),
  )
}

test "a new row has what was typed, and a delivery brings what was ticked" (
  edits: List<Edit>,
  row: Pick,
  column: Pick,
  amount: Price,
  basis: Basis,
  spread: Spread,
) {
  sheet = edited(edits)
  (some(other), some(payer)) = (purchase_in(sheet, row), family_in(sheet, column)) else return
  of = sheet.next_id
  additions: List<(Change, List<Fact>)> = [
    (
      Change.add_purchase("New", amount, payer, basis),
      [Fact { of, what: "basis", value: basis.name }],
    ),
    (
      Change.add_delivery("New", amount, payer, [other], spread),
      [Fact { of, what: "brought", other }, Fact { of, what: "spread", value: spread.name }],
    ),
    (Change.add_refund("New", amount, payer, other), [Fact { of, what: "refunds", other }]),
  ]
  for (change, links) in additions {
    expect_change(sheet, change, line_facts(of, "New", amount, payer) + links, _ => false)
  }

  for van in sheet.receipts.filter(receipt => receipt.kind is :delivery(_)) {
    ticked = Fact { of: van.id, what: "brought", other }
    expect_change(
      sheet,
      :set_brought(van.id, [other]),
      [ticked],
      fact => fact.of == van.id and fact.what == "brought",
    )
  }
}

test "choosing how a delivery is split alters just that, and no other row has the choice" (
  edits: List<Edit>,
  spread: Spread,
) {
  sheet = edited(edits)
  for receipt in sheet.receipts {
    change = Change.set_spread(receipt.id, spread)
    if receipt.kind is :delivery(_) {
      expect_setting(sheet, change, Fact { of: receipt.id, what: "spread", value: spread.name })
    } else {
      expect changes.apply(sheet, change) fails Refusal.gone
    }
  }
}

test "an edit of a family leaves the other families' cells" (
  edits: List<Edit>,
  column: Pick,
  children: Heads,
) {
  sheet = edited(edits)
  of = family_in(sheet, column) else return
  unused = "{sheet.families.map(family => family.name).join(", ")} and friends"
  named = Fact { of, what: "name", value: unused }
  counted = Fact { of, what: "children", value: "{children}" }
  expect_setting(sheet, :rename_family(of, unused), named)
  expect_setting(sheet, :set_children(of, children), counted)
  if sheet.families.size < 40 {
    added = [named, counted].map(fact => Fact { ..fact, of: sheet.next_id })
    expect_change(sheet, :add_family(unused, children), added, _ => false)
  }

  if facts_of(sheet).any(fact => fact.what == "payer" and fact.value == "{of}")
      or sheet.repaid.any(repayment => [repayment.from, repayment.to].has(of)) {
    expect changes.apply(sheet, :remove_family(of)) fails Refusal.family_has_paid
  } else if sheet.dealings.any(it => [it.repayment().from, it.repayment().to].has(of)) {
    expect changes.apply(sheet, :remove_family(of)) fails Refusal.family_on_record
  } else {
    expect_change(sheet, :remove_family(of), [], fact => fact.of == of or fact.other == of)
  }
}
