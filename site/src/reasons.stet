// Explains how one family's share of one line came about.
import ./cells { Cell }
import ./lines { Line }
import ./money { Currency }
import ./rounding { Exact }
import ./sheet { Sheet, Split }

pub fn reason(line: Line, column: Size, sheet: Sheet) -> Text {
  :counted(_, division) = line.outcome else return "Not counted yet"
  why = match line.source {
    :purchase(split) => purchase_reason(line, split, column, sheet)
    :delivery(_, :equal) => equal_part(division.exact, column, sheet.currency)
    :delivery(_, :by_goods) =>
      "Has {stake(division.exact, column, sheet.currency)} of goods delivered"
    :refund(_, some(:original_split)) => "{fraction(line.share(column), line.amount)} of {sheet.currency.format(line.amount)}, as the receipt was split"
    :refund(_, _) => "Had {stake(division.exact, column, sheet.currency)} left in the receipt"
  }

  if division.has_spare_cent(column) { "{why}, plus a spare cent" } else { why }
}

// Writes a part of a whole in its lowest terms, such as "2/7".
fn fraction(part: Int, whole: Int) -> Text {
  if part == 0 { return "None" }
  if part == whole { return "All" }
  common = part.gcd(whole)
  "{part / common}/{whole / common}"
}

// Each family that isn't exempt has one share, so the unit is the number of shares.
fn equal_part(exact: Exact, column: Size, currency: Currency) -> Text {
  if exact.parts[column] == 0 { return "Exempt from the goods delivered" }
  "1 of {exact.unit.with_noun("share", "shares")} in {currency.format(exact.amount)}"
}

// A delivery that goes by its goods, or a refund that goes by what's left, is divided in
// proportion. So each part is its amount times a family's stake.
fn stake(exact: Exact, column: Size, currency: Currency) -> Text {
  own = exact.parts[column] / exact.amount
  "{if own == 0 { "none" } else { currency.format(own) }} of the {currency.format(exact.unit)}"
}

fn purchase_reason(line: Line, split: Split, column: Size, sheet: Sheet) -> Text {
  row = sheet.families.map(family => split.cell_for(family))
  match row[column] {
    :exempt => "Exempt"
    :fixed(_) => "A fixed sum"
    :percent(percent) => "{money.format_percent(percent)} of {sheet.currency.format(line.amount)}"
    :heads(0) => "No children to count"
    :heads(count) => {
      all_heads = row.sum(cell => cell.head_count())
      heads = if split.basis is :children {
        all_heads.with_noun("kid", "kids")
      } else {
        all_heads.with_noun("share", "shares")
      }

      "{count} of {heads} {if split.basis is :children { "sharing" } else { "in" }} {pot(line, row, sheet.currency)}"
    }
  }
}

// What the head counts have to divide.
fn pot(line: Line, row: [Cell], currency: Currency) -> Text {
  rest = cells.rest(line.amount, row)
  cents = rest / money.hundred_percent
  if cents == line.amount { return currency.format(cents) }
  if rest % money.hundred_percent == 0 { return "the {currency.format(cents)} left" }
  "just over {currency.format(cents)} left"
}
