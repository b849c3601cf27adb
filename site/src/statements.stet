// A family's statement lists everything that makes up its balance.
import ./ledger { Ledger }
import ./money { Currency }
import ./reasons
import ./sheet { Sheet }
import ./wording
import ./postings { Posting }

// `cents` is what the item does to the family's balance.
pub data Item { name: Text, note: Text, cents: Int }

pub data Section { title: Text, items: List<Item> }

pub fn Section.total(self) -> Int { @items.sum(item => item.cents) }

// The sections that have anything in them.
pub fn statement(column: Size, books: Ledger, sheet: Sheet) -> List<Section> {
  claim if column < books.families.size {
    result.sum(section => section.items.sum(item => item.cents)) == books.balances[column]
  }

  sections = [
    Section { title: "Paid to shops", items: paid_to_shops(column, books, sheet) },
    Section { title: "Share of the party", items: shares(column, books, sheet) },
    Section { title: "Repayments", items: repayments(column, books) },
    Section { title: "Let-offs", items: let_offs(column, books, sheet.currency) },
  ]
  proof each_is_of_one_kind(books.posted, column)
  prove if column < books.families.size {
    sections.sum(section => section.items.sum(item => item.cents)) == books.balances[column]
  }

  sections.filter(section => not section.items.is_empty())
}

proof fn each_is_of_one_kind(posted: [Posting], column: Int) {
  claim posted.sum(posting => posting.effect(column))
    == posted.filter(posting => posting.is_let_off()).sum(posting => posting.effect(column))
      + posted.filter(posting => not posting.is_let_off()).sum(posting => posting.effect(column))

  if not posted.is_empty() { each_is_of_one_kind(posted[..posted.size - 1], column) }
}

fn paid_to_shops(column: Size, books: Ledger, sheet: Sheet) -> List<Item> {
  claim result.sum(item => item.cents) == books.lines.sum(line => line.paid_by(column))

  books.lines.filter(line => line.paid_by(column) != 0).map(line => Item {
    name: wording.full_name(line, sheet),
    note: if line.is_refund() { "Was handed this refund" } else { "" },
    cents: line.paid_by(column),
  })
}

fn shares(column: Size, books: Ledger, sheet: Sheet) -> List<Item> {
  claim result.sum(item => item.cents) == -books.lines.sum(line => line.cost_to(column))

  books.lines.map(line => Item {
    name: wording.full_name(line, sheet),
    note: reasons.reason(line, column, sheet),
    cents: -line.cost_to(column),
  })
}

fn repayments(column: Size, books: Ledger) -> List<Item> {
  claim result.sum(item => item.cents)
    == books.ticked.sum(transfer => transfer.effect(column))
      + books.posted
        .filter(posting => not posting.is_let_off())
        .sum(posting => posting.effect(column))

  ticked = books.ticked.filter(transfer => transfer.effect(column) != 0).map(transfer => Item {
    name: repayment_name(transfer.from, transfer.to, column, books),
    note: "",
    cents: transfer.effect(column),
  })

  paid = books.payments().filter(posting => posting.involves(column)).map(posting => Item {
    name: repayment_name(posting.from, posting.to, column, books),
    note: posting.dealing.note(),
    cents: posting.effect(column),
  })

  ticked + paid
}

fn repayment_name(from: Size, to: Size, column: Size, books: Ledger) -> Text {
  if from == column { return "Paid {books.families[to].name}" }
  "Received from {books.families[from].name}"
}

fn let_offs(column: Size, books: Ledger, currency: Currency) -> List<Item> {
  claim result.sum(item => item.cents)
    == books.posted.filter(posting => posting.is_let_off()).sum(posting => posting.effect(column))

  books.let_offs().filter(posting => posting.involves(column)).map(posting => Item {
    name: if posting.from == column {
      "Let off by {books.families[posting.to].name}"
    } else {
      "Let {books.families[posting.from].name} off"
    },
    note: shortfall(posting, currency),
    cents: posting.effect(column),
  })
}

fn shortfall(posting: Posting, currency: Currency) -> Text {
  whole = posting.dealing.repayment().amount
  if posting.cents == whole { return "" }
  "Of {currency.format(whole)}, since nobody is let off more than their share"
}

// Says where a family stands, as in "owes $12.00".
pub fn standing(balance: Int, books: Ledger, currency: Currency) -> Text {
  claim (result == "is all square") == (balance == 0 and books.counts_every_row())

  if balance == 0 {
    return if books.left_out_count() == 0 { "is all square" } else { "is even so far" }
  }

  "{if balance > 0 { "gets back" } else { "owes" }} {currency.format(balance.abs())}"
}
