// What each payment and let-off does to the balances.
import ./sheet { Dealing, Family, column_of }

// `from` and `to` are families' columns, and `cents` is what the dealing counts for.
pub data Posting { dealing: Dealing, from: Size, to: Size, cents: Int }

pub fn Posting.is_let_off(self) -> Bool { @dealing is :let_off(_) }

pub fn Posting.involves(self, column: Int) -> Bool { column == @from or column == @to }

// What it does to a family's balance.
pub fn Posting.effect(self, column: Int) -> Int {
  claim result == @cents * (Int(column == @from) - Int(column == @to))

  if @from == @to { return 0 }
  if column == @from { @cents } else if column == @to { -@cents } else { 0 }
}

// A family's let-offs use up its share of the party, oldest first.
pub fn post_all(dealings: [Dealing], families: [Family], shares: [Int]) -> List<Posting> {
  var posted = List<Posting>(), unused: List<Int> = shares
  for dealing in dealings {
    repayment = dealing.repayment()
    from = column_of(families, repayment.from) else continue
    to = column_of(families, repayment.to) else continue
    var cents: Int = repayment.amount
    if dealing is :let_off(_) {
      cents = min(cents, unused[from])
      unused[from] -= cents
    }

    posted.push(Posting { dealing, from, to, cents })
  }

  posted
}
