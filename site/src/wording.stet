// Says in words what each line is, and what's wrong with one that can't be counted.
import ./lines { Line, Problem, RefundRule }
import ./money { Currency }
import ./sheet { Basis, Family, Id, Sheet, Split, Spread }

pub const price_advice = "An amount looks like 12.50, and is above zero and under a million."
pub const usual_refund_name = "Refund"

// The small print under a line's name. Where there's no room for all of it, `start` may be cut
// short, but the `ending` still has to show.
pub data Caption { start: Text, ending: Text? = none }

pub fn Caption.whole(self) -> Text {
  if @ending is some(ending) { "{@start} {ending}" } else { @start }
}

pub fn caption(line: Line, sheet: Sheet) -> Caption {
  match line.source {
    :purchase(split) => Caption { start: describe_split(split, sheet.families) }
    :delivery(brought, :by_goods) => Caption { start: delivery_of(brought, sheet) }
    :delivery(brought, :equal) => Caption {
      start: "{delivery_of(brought, sheet)},",
      ending: "split equally",
    }
    :refund(of, _) => Caption { start: "Refund on {receipt_names([of], sheet)}" }
  }
}

fn describe_split(split: Split, families: [Family]) -> Text {
  usual = if split.basis is :equal { "equally" } else { "by children" }
  if split.cells.is_empty() { return "Split {usual}" }
  if families.all(family => split.cells.has(family.id)) { return "Split as typed" }
  "As typed, and the rest {usual}"
}

fn delivery_of(brought: [Id], sheet: Sheet) -> Text {
  "Delivery of {receipt_names(brought, sheet)}"
}

// What a statement calls a line. It has no caption there, so a refund's name says what it was on.
pub fn full_name(line: Line, sheet: Sheet) -> Text {
  :refund(of, _) = line.source else return line.name
  if line.name == usual_refund_name { return caption(line, sheet).whole() }
  "{line.name} (refund on {receipt_names([of], sheet)})"
}

fn receipt_names(ids: [Id], sheet: Sheet) -> Text {
  join_names(sheet.receipts.filter(receipt => ids.has(receipt.id)).map(receipt => receipt.name))
}

pub fn join_names(names: [Text]) -> Text {
  match names {
    [] => "nothing"
    [only] => only
    else => "{names[..names.size - 1].join(", ")} and {names[names.size - 1]}"
  }
}

pub fn advice(problem: Problem, currency: Currency) -> Text {
  match problem {
    :mismatch(:over(cents)) => "The sums and percentages come to {gap(cents, currency)} more than the receipt. Lower one of them."
    :mismatch(:short(cents)) => "Nobody is paying for {gap(cents, currency)} of this. Raise a cell, or give a family a head count so that it takes the rest."
    :no_payer => "Choose a family for “Paid by”."
    :nothing_delivered => "Choose what this delivery brought, from the row's menu."
    :waiting => "It follows a receipt that isn't counted yet. Mend that one first."
    :refund_too_large(left) => "Only {currency.format(left)} of the receipt is left to refund."
  }
}

fn gap(cents: Int, currency: Currency) -> Text {
  if cents == 0 { "a fraction of a cent" } else { currency.format(cents) }
}

pub table spread_name(spread: Spread) -> Str {
  :by_goods => "Split by goods"
  :equal    => "Split equally"
}

// The small print over a family's part of a refund.
pub table rule_name(rule: RefundRule) -> Str {
  :original_split => "as first split"
  :what_is_left   => "by what's left"
}

// What an empty cell counts as.
pub fn empty_cell(basis: Basis, family: Family) -> Text {
  if basis is :equal { "1 share" } else { family.children.with_noun("kid", "kids") }
}
