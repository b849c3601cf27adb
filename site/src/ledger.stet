// All that follows from a sheet: its lines, each family's balance, and the repayments to make.
import ./entries { is_charge_for, is_source_for }
import ./lines { Entry, Line, charges_of, refunds_of }
import ./money
import ./postings { Posting, are_posted, counted_for, share_of }
import ./promises/dividing {
  are_divided, are_sent_back, charges, find_all_goods, refunds_among, spare_cents_rotate,
}
import ./refunds { are_within_shares, follow_charge }
import ./settling { Transfer, settles }
import ./sheet {
  Family, Receipt, Repayment, Sheet, column_of, follow_their_goods, is_family, share_no_ids,
}

part proofs/ledger

pub type Ledger {
  pub readonly families: List<Family>,
  pub readonly lines: List<Line>,
  // The repayments that have been ticked, and then the payments and let-offs.
  pub readonly ticked: List<Transfer>,
  pub readonly posted: List<Posting>,
  // A family whose balance is positive is owed money.
  pub readonly balances: List<Int>,
  pub readonly plan: List<Transfer>,
}
  claim every line in @lines { line.adds_up(@families.size) }
  claim are_divided(charges(@lines), @families) and are_sent_back(@lines, @families)
  claim spare_cents_rotate(@lines)
  claim @balances.size == @families.size and are_explained(@balances, @lines, @ticked, @posted)
  // Nobody profits from being let off.
  claim every column in 0..@families.size {
    0 <= counted_for(@posted, column) <= share_of(@lines, column)
  }
  // No cent is made or lost, and making the planned repayments leaves every balance at zero.
  claim @balances.sum() == 0 and settles(@plan, @balances)

// Whether each balance is what the family paid, less its shares, plus what it has repaid or
// been let off.
pub spec fn are_explained(
  balances: [Int],
  rows: [Line],
  ticked: [Transfer],
  posted: [Posting],
) -> Bool {
  every column, balance in balances {
    balance
      == rows.sum(line => line.paid_by(column))
        - rows.sum(line => line.cost_to(column))
        + ticked.sum(transfer => transfer.effect(column))
        + posted.sum(posting => posting.effect(column))
  }
}

// Whether the two lists have the same sums, between the same families.
pub spec fn are_the_same(
  transfers: [Transfer],
  repayments: [Repayment],
  families: [Family],
) -> Bool {
  transfers.size == repayments.size and every i, transfer in transfers {
    transfer.from < families.size
      and families[transfer.from].id == repayments[i].from
      and transfer.to < families.size
      and families[transfer.to].id == repayments[i].to
      and transfer.amount == repayments[i].amount
  }
}

pub fn Ledger.new(sheet: Sheet) -> Ledger {
  claim result.families == sheet.families
  claim if entries.enter_all(sheet.receipts, sheet.families) returns entered {
    identical(result.lines, entered.flat_map(entry => [entry.charge] + entry.refunds))
  }

  spec charged = charges(result.lines)
  claim charged.size == sheet.receipts.size
    and every row, line in charged { is_charge_for(line, sheet.receipts[row], sheet.families) }

  claim if sheet.is_sound() { find_all_goods(charged) }
  claim if sheet.is_sound() { are_the_same(result.ticked, sheet.repaid, sheet.families) }
  claim if sheet.is_sound() {
    are_posted(result.posted, sheet.dealings, sheet.families, result.lines)
  }

  // The plan that people have begun on is kept for as long as it settles everything.
  claim every agreed: List<Transfer> {
    if sheet.families.all_distinct(family => family.id)
        and are_the_same(agreed, sheet.agreed, sheet.families)
        and settles(agreed, result.balances) {
      result.plan == agreed
    }
  }

  entered = entries.enter_all(sheet.receipts, sheet.families)
  rows = lines_of(entered, sheet.families)
  proof goods_are_above(sheet, charges(rows))
  ticked = as_transfers(sheet.repaid, sheet.families)
  proof no_share_is_negative(entered, sheet.families.size)
  posted = postings.post_all(sheet.dealings, sheet.families, rows)
  balances = add_up(rows, ticked, posted, sheet.families.size)
  plan = settling.plan_for(balances, as_transfers(sheet.agreed, sheet.families))
  Ledger { families: sheet.families, lines: rows, ticked, posted, balances, plan }
}

// The page draws each of these lists, so no link may make one long enough to freeze it.
pub proof fn is_small_enough_to_draw(sheet: Sheet, books: Ledger) {
  require sheet.is_sound() and identical(books, Ledger(sheet))
  claim books.families.size <= 40 and books.plan.size <= 40
  claim books.lines.size <= 500
  claim books.ticked.size + books.posted.size <= 1_000

  has_a_line_for_each(entries.enter_all(sheet.receipts, sheet.families), sheet.receipts)
}

fn lines_of(entered: [Entry], families: [Family]) -> List<Line> {
  proved require every entry in entered {
    not entry.charge.is_refund() and follow_charge(entry.refunds, entry.charge, families)
  }

  claim identical(result, entered.flat_map(entry => [entry.charge] + entry.refunds))
  claim identical(charges(result), charges_of(entered)) and are_sent_back(result, families)
  claim identical(refunds_among(result), refunds_of(entered))

  var rows = List<Line>()
  for at, entry in entered {
    invariant identical(charges(rows), charges_of(entered[..at])) and are_sent_back(rows, families)
    invariant identical(refunds_among(rows), refunds_of(entered[..at]))

    rows.push(entry.charge)
    rows.extend(entry.refunds)
  }

  rows
}

// What the party cost after refunds, without the lines that are left out.
pub fn Ledger.total(self) -> Int { @lines.sum(line => line.cost()) }

pub fn Ledger.paid_by(self, column: Int) -> Int { @lines.sum(line => line.paid_by(column)) }

pub fn Ledger.cost_to(self, column: Int) -> Int { @lines.sum(line => line.cost_to(column)) }

// What a family has handed to other families by ticks and payments, less what it has had from them.
pub fn Ledger.handed_over_by(self, column: Int) -> Int {
  @ticked.sum(transfer => transfer.effect(column))
    + @payments().sum(posting => posting.effect(column))
}

// What a family has been let off, less what it has let others off, as far as those count.
pub fn Ledger.let_off_for(self, column: Int) -> Int {
  @let_offs().sum(posting => posting.effect(column))
}

pub fn Ledger.payments(self) -> List<Posting> {
  @posted.filter(posting => not posting.is_let_off())
}

pub fn Ledger.let_offs(self) -> List<Posting> { @posted.filter(posting => posting.is_let_off()) }

pub fn Ledger.left_out_count(self) -> Int { @lines.count(line => line.problem() is not none) }

pub spec fn Ledger.counts_every_row(self) -> Bool {
  every line in @lines { line.outcome is :counted(_, _) }
}

// The plan, in the form that a sheet records.
pub fn Ledger.repayments_due(self) -> List<Repayment> {
  claim are_the_same(@plan, result, @families)

  @plan.map(transfer => Repayment {
    from: @families[transfer.from].id,
    to: @families[transfer.to].id,
    amount: transfer.amount,
  })
}

fn as_transfers(repayments: [Repayment], families: [Family]) -> List<Transfer> {
  claim every transfer in result {
    transfer.from < families.size and transfer.to < families.size
  }

  claim if every repayment in repayments {
    is_family(repayment.from, families) and is_family(repayment.to, families)
  } {
    are_the_same(result, repayments, families)
  }

  var transfers = List<Transfer>()
  for repayment in repayments {
    from = column_of(families, repayment.from) else continue
    to = column_of(families, repayment.to) else continue
    transfers.push(Transfer { from, to, amount: repayment.amount })
  }

  transfers
}

fn add_up(rows: [Line], ticked: [Transfer], posted: [Posting], family_count: Size) -> List<Int> {
  proved require every line in rows { line.adds_up(family_count) }
  proved require every transfer in ticked {
    transfer.from < family_count and transfer.to < family_count
  }

  proved require every posting in posted {
    posting.from < family_count and posting.to < family_count
  }

  claim result.size == family_count
    and result.sum() == 0
    and are_explained(result, rows, ticked, posted)

  var balances = List.filled(family_count, 0)
  for at, line in rows {
    invariant are_explained(balances, rows[..at], [], [])

    post_line(edit balances, line)
  }

  for at, transfer in ticked {
    invariant are_explained(balances, rows, ticked[..at], [])

    post_transfer(edit balances, transfer)
  }

  for at, posting in posted {
    invariant are_explained(balances, rows, ticked, posted[..at])

    post_dealing(edit balances, posting)
  }

  balances
}

fn post_line(edit balances: List<Int>, line: Line) {
  proved require line.adds_up(balances.size)
  claim balances.size == (old balances).size and balances.sum() == (old balances).sum()
  claim every column, was in old balances {
    balances[column] == was + line.paid_by(column) - line.cost_to(column)
  }

  :counted(payer, division) = line.outcome else return
  changes = if line.is_refund() { division.shares } else { division.shares.map(cents => -cents) }
  balances = money.added(balances, changes)
  balances[payer] += line.cost()
}

fn post_transfer(edit balances: List<Int>, transfer: Transfer) {
  proved require transfer.from < balances.size and transfer.to < balances.size
  claim balances.size == (old balances).size and balances.sum() == (old balances).sum()
  claim every column, was in old balances { balances[column] == was + transfer.effect(column) }

  balances[transfer.from] += transfer.amount
  balances[transfer.to] -= transfer.amount
}

fn post_dealing(edit balances: List<Int>, posting: Posting) {
  proved require posting.from < balances.size and posting.to < balances.size
  claim balances.size == (old balances).size and balances.sum() == (old balances).sum()
  claim every column, was in old balances { balances[column] == was + posting.effect(column) }

  balances[posting.from] += posting.cents
  balances[posting.to] -= posting.cents
}
