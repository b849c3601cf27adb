// The rows of totals at the foot of the grid and of the CSV file, in their order.
import ./ledger { Ledger }

pub table Total | label: Str {
  share         | "Share of the party"
  paid_to_shops | "Paid to shops, less refunds"
  handed_over   | "Repaid to other families"
  let_off       | "Let off"
  balance       | "Balance"
}

pub fn Total.by_family(self, books: Ledger) -> List<Int> {
  List.filled_by(books.families.size, column => match self {
    :share => books.cost_to(column)
    :paid_to_shops => books.paid_by(column)
    :handed_over => books.handed_over_by(column)
    :let_off => books.let_off_for(column)
    :balance => books.balances[column]
  })
}

pub fn Total.is_in_grid(self, books: Ledger) -> Bool {
  match self {
    :handed_over => not books.ticked.is_empty() or not books.payments().is_empty()
    :let_off => not books.let_offs().is_empty()
    :share | :paid_to_shops | :balance => true
  }
}

// The file has the row for repayments even before there are any.
pub fn Total.is_in_file(self, books: Ledger) -> Bool { self is :handed_over or @is_in_grid(books) }
