// The kinds of thing that a cell can hold, as the buttons under the grid offer them.
import ./cells { Cell }
import ./lines { Line }
import ./money { Cents, Percent, hundred_percent }
import ./sheet { Family }

pub table CellKind | label: Str {
  usual            | "Usual"
  heads            | "Kids"
  percent          | "Percent"
  fixed            | "Fixed"
  exempt           | "Exempt"
}

pub fn kind_of(cell: Cell?) -> CellKind {
  match cell {
    none => :usual
    some(:heads(_)) => :heads
    some(:percent(_)) => :percent
    some(:fixed(_)) => :fixed
    some(:exempt) => :exempt
  }
}

// A sum or a percentage starts from the share that the family has now, so that little moves.
pub fn CellKind.first_value(self, line: Line, family: Family, column: Int) -> Cell? {
  share = line.share(column)
  match self {
    :usual => none
    :heads => Cell.heads(family.children)
    :percent => Cell.percent(Percent(share * hundred_percent / line.amount))
    :fixed => Cell.fixed(Cents(share))
    :exempt => Cell.exempt
  }
}
