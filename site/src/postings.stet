// What each payment does to the balances.
import ./sheet { Dealing, Family, column_of }

// `from` and `to` are families' columns, and `cents` is what the dealing counts for.
pub data Posting { dealing: Dealing, from: Size, to: Size, cents: Int }

pub fn Posting.involves(self, column: Int) -> Bool { column == @from or column == @to }

// What it does to a family's balance.
pub fn Posting.effect(self, column: Int) -> Int {
  claim result == @cents * (Int(column == @from) - Int(column == @to))

  if @from == @to { return 0 }
  if column == @from { @cents } else if column == @to { -@cents } else { 0 }
}

pub fn post_all(dealings: [Dealing], families: [Family]) -> List<Posting> {
  var posted = List<Posting>()
  for dealing in dealings {
    repayment = dealing.repayment()
    from = column_of(families, repayment.from) else continue
    to = column_of(families, repayment.to) else continue
    posted.push(Posting { dealing, from, to, cents: repayment.amount })
  }

  posted
}
