// Compares the ledger with a slow, plain one that's written from README.md and shares no code with
// it.
import ./cells { Cell }
import ./changes
import ./generated { Edit, Pick, edited }
import ./helpers { sheet_of, three }
import ./ledger { Ledger }
import ./sheet { Basis, Family, Id, Receipt, Sheet, Split, Spread }

// Divides cents by weight. A spare cent goes to the first in the queue, who then goes to the back.
fn divide(cents: Int, weights: [Int], edit queue: List<Size>) -> List<Int> {
  whole = weights.sum()
  var shares = weights.map(weight => Int(i128(cents) * weight / whole))
  for column in copy queue {
    if shares.sum() == cents or i128(cents) * weights[column] % whole == 0 { continue }
    shares[column] += 1
    queue.retain(other => other != column)
    queue.push(column)
  }

  shares
}

// Returns none if the cells don't add up.
fn weigh_cells(cents: Int, split: Split, families: [Family]) -> List<Int>? {
  var promised = List.filled(families.size, 0), heads = List.filled(families.size, 0)
  for column, family in families {
    match split.cells.get(family.id) {
      none => heads[column] = if split.basis == :equal { 1 } else { family.children }
      some(:heads(count)) => heads[column] = count
      some(:fixed(sum)) => promised[column] = sum * 10_000
      some(:percent(hundredths)) => promised[column] = cents * hundredths
      some(:exempt) => {}
    }
  }

  rest = cents * 10_000 - promised.sum()
  if rest == 0 { return promised }
  if rest < 0 or heads.sum() == 0 { return none }
  List.filled_by(families.size, column => promised[column] * heads.sum() + heads[column] * rest)
}

fn has_an_x(sheet: Sheet, row: Id, family: Family) -> Bool {
  sheet.receipt(row)?.kind is some(:purchase(split)) and split.cells.get(family.id) is some(:exempt)
}

fn weigh(receipt: Receipt, sheet: Sheet, costs: Map<Id, List<Int>>) -> List<Int>? {
  families = sheet.families
  match receipt.kind {
    :purchase(split) => weigh_cells(receipt.amount, split, families)
    :delivery(brought) => {
      if brought.is_empty() { return none }
      var weights = List.filled(families.size, 0)
      for id in brought {
        for column, share in try costs.get(id) { weights[column] += share }
      }

      if receipt.spread == :by_goods { return weights }
      families.map(family => if brought.all(id => has_an_x(sheet, id, family)) { 0 } else { 1 })
    }
  }
}

// A refund goes by the receipt's own weights if that needs no rounding and overdraws nobody.
fn divide_refund(cents: Int, weights: [Int], stakes: [Int], edit queue: List<Size>) -> List<Int> {
  parts = weights.map(weight => Int(i128(cents) * weight / weights.sum()))
  if parts.sum() == cents and every column, part in parts { part <= stakes[column] } {
    return parts
  }

  divide(cents, stakes, edit queue)
}

// `costs` has what each counted row costs each family, and `balances` is by family.
data Model { costs: Map<Id, List<Int>> = Map(), balances: Map<Id, Int> = Map() }

fn Model.count(edit self, row: Id, payer: Id, costs: [Int], families: [Family]) {
  @costs[row] = costs
  @balances.get_or_insert(payer, 0) += costs.sum()
  for column, family in families { @balances.get_or_insert(family.id, 0) -= costs[column] }
}

fn Model.hand_over(edit self, from: Id, to: Id, cents: Int) {
  @balances.get_or_insert(from, 0) += cents
  @balances.get_or_insert(to, 0) -= cents
}

fn model_of(sheet: Sheet) -> Model {
  var model = Model {}
  var paying = List.filled_by(sheet.families.size, column => Size(column)), refunding = copy paying
  for receipt in sheet.receipts {
    weights = weigh(receipt, sheet, model.costs) else continue
    var stakes = divide(receipt.amount, weights, edit paying)
    model.count(receipt.id, receipt.paid_by, stakes, sheet.families)
    for refund in receipt.refunds {
      if refund.amount > stakes.sum() { continue }
      gains = divide_refund(refund.amount, weights, stakes, edit refunding)
      model.count(refund.id, refund.received_by, gains.map(gain => -gain), sheet.families)
      for column, gain in gains { stakes[column] -= gain }
    }
  }

  for repayment in sheet.repaid {
    model.hand_over(repayment.from, repayment.to, repayment.amount)
  }

  var asked = Map<Id, Int>()
  for dealing in sheet.dealings {
    match dealing {
      :payment(paid) => model.hand_over(paid.from, paid.to, paid.amount)
      // What counts is the part of the family's running total that's still within its share.
      :let_off(debt) => {
        column =
          sheet.families.find_where(family => family.id == debt.from) else panic("it's sound")
        share = model.costs.values().sum(costs => costs[column])
        before = asked.get(debt.from) else 0
        asked[debt.from] = before + debt.amount
        model.hand_over(debt.from, debt.to, min(before + debt.amount, share) - min(before, share))
      }
    }
  }

  model
}

fn expect_to_agree(sheet: Sheet) {
  books = Ledger(sheet)
  var model = model_of(sheet)
  expect books.lines.size == sheet.line_count()
  for line in books.lines {
    costs = List.filled_by(sheet.families.size, column => line.cost_to(column))
    expect model.costs.get(line.id) == if line.problem() is none { some(costs) } else { none }
  }

  expect books.total() == model.costs.values().sum(costs => costs.sum())
  expect books.balances == sheet.families.map(family => model.balances.get(family.id) else 0)
  for repayment in books.repayments_due() {
    model.hand_over(repayment.from, repayment.to, repayment.amount)
  }

  expect model.balances.all((_, balance) => balance == 0)
}

test "every share, balance and repayment agrees with the plain ledger" (edits: List<Edit>) {
  expect_to_agree(edited(edits))
}

// With sums this small, refunds often divide evenly, and often use up a family's share.
type FewCents = Int where 1 <= it <= 12

test "runs of small refunds agree with the plain ledger" (
  children: (Pick, Pick),
  receipts: List<(FewCents, Basis, Spread, List<FewCents>)>,
) {
  var sheet = sheet_of(three, [:set_children(1, children.0), :set_children(2, children.1)])
  for (cents, basis, spread, refunds) in receipts.first_items(6) {
    purchase = sheet.next_id
    sheet = changes.apply(sheet, :add_purchase("Hats", 10 + cents, 1, basis))
    sheet = changes.apply(sheet, :add_delivery("Van", 10 + cents, 2, [purchase], spread))
    for refund in refunds.first_items(6) {
      for of in [purchase, purchase + 1] {
        sheet = changes.apply(sheet, :add_refund("Return", refund, 3, of))
      }
    }
  }

  expect_to_agree(sheet)
}

// Generated edits seldom exempt a family from all of a delivery's goods, so these cells often do.
const cells_that_cost_nothing: List<Cell> = [:exempt, :exempt, :fixed(0), :percent(0), :heads(0)]

test "deliveries of goods that some families have no share in agree with the plain ledger" (
  typed: List<(Pick, Pick, Pick)>,
  vans: List<(FewCents, List<Pick>, Spread)>,
) {
  var sheet = sheet_of(three, List.filled(3, :add_purchase("Hats", 10_00, 1, :equal)))
  for (row, column, pick) in typed.first_items(8) {
    cell = cells_that_cost_nothing.get(pick)
    sheet = changes.apply(sheet, :set_cell(4 + row % 3, 1 + column % 3, cell))
  }

  for (cents, picks, spread) in vans.first_items(6) {
    brought = picks.first_items(2).map(pick => 4 + pick % 3)
    sheet = changes.apply(sheet, :add_delivery("Van", cents, 2, brought, spread))
  }

  expect_to_agree(sheet)
}

test "the refund dialog offers just what the ledger would count" (edits: List<Edit>) {
  sheet = edited(edits)
  model = model_of(sheet)
  for receipt in sheet.receipts {
    charged = model.costs.get(receipt.id) else continue
    refunded = receipt.refunds.sum(refund => model.costs.get(refund.id)?.sum() else 0)
    expect receipt.left_to_refund() == charged.sum() + refunded
  }
}
