// What each payment and let-off does to the balances.
import ./lines { Line }
import ./money { max_owed }
import ./sheet { Dealing, Family, Id, column_of }

pub type Counted = Int where 0 <= it <= max_owed

// `from` and `to` are families' columns, and `cents` is what the dealing counts for.
pub data Posting { dealing: Dealing, from: Size, to: Size, cents: Counted }

pub fn Posting.is_let_off(self) -> Bool { @dealing is :let_off(_) }

pub fn Posting.involves(self, column: Int) -> Bool { column == @from or column == @to }

// What it does to a family's balance.
pub fn Posting.effect(self, column: Int) -> Int {
  claim result == @cents * (Int(column == @from) - Int(column == @to))

  if @from == @to { return 0 }
  if column == @from { @cents } else if column == @to { -@cents } else { 0 }
}

pub spec fn share_of(rows: [Line], column: Int) -> Int { rows.sum(line => line.cost_to(column)) }

// All that a family has been let off, whether or not it counts.
pub spec fn total_let_off(dealings: [Dealing], family: Id) -> Int {
  dealings.sum(dealing => if dealing is :let_off(given_up) and given_up.from == family {
    given_up.amount
  } else {
    0
  })
}

// What a family's own let-offs count for in all.
pub spec fn counted_for(posted: [Posting], column: Int) -> Int {
  posted.sum(posting => if posting.dealing is :let_off(_) and posting.from == column {
    posting.cents
  } else {
    0
  })
}

// A payment counts in full. A let-off counts as far as the older ones leave room in the share.
pub spec fn counts_as(dealing: Dealing, older: [Dealing], share: Int) -> Int {
  match dealing {
    :payment(paid) => paid.amount
    :let_off(given_up) => min(given_up.amount, max(0, share - total_let_off(older, given_up.from)))
  }
}

// Whether each dealing is posted between its own two families, for what it counts as.
pub spec fn are_posted(
  posted: [Posting],
  dealings: [Dealing],
  families: [Family],
  rows: [Line],
) -> Bool {
  posted.size == dealings.size and every at, posting in posted {
    posting.dealing == dealings[at]
      and posting.from < families.size
      and families[posting.from].id == dealings[at].repayment().from
      and posting.to < families.size
      and families[posting.to].id == dealings[at].repayment().to
      and posting.cents == counts_as(dealings[at], dealings[..at], share_of(rows, posting.from))
  }
}

// A family's let-offs use up its share of the party, oldest first.
pub fn post_all(dealings: [Dealing], families: [Family], rows: [Line]) -> List<Posting> {
  proved require every column in 0..families.size { share_of(rows, column) >= 0 }

  spec are_known = families.all_distinct(family => family.id)
    and dealings.all(dealing => dealing.repayment().is_between(families))

  claim every posting in result { posting.from < families.size and posting.to < families.size }
  claim every column in 0..families.size {
    0 <= counted_for(result, column) <= share_of(rows, column)
  }

  claim if are_known { are_posted(result, dealings, families, rows) }

  var posted = List<Posting>()
  var unused = List.filled_by(families.size, column => rows.sum(line => line.cost_to(column)))
  for at, dealing in dealings {
    invariant unused.size == families.size and every column, left in unused {
      0 <= left <= share_of(rows, column)
        and left == share_of(rows, column) - counted_for(posted, column)
    }

    invariant if are_known {
      every column, left in unused {
        left == max(0, share_of(rows, column) - total_let_off(dealings[..at], families[column].id))
      }
    }

    invariant if are_known { are_posted(posted, dealings[..at], families, rows) }

    repayment = dealing.repayment()
    from = column_of(families, repayment.from) else continue
    to = column_of(families, repayment.to) else continue
    var cents: Int = repayment.amount
    if dealing is :let_off(_) {
      cents = min(cents, unused[from])
      unused[from] -= cents
    }

    posted.push(Posting { dealing, from, to, cents })
  }

  posted
}
