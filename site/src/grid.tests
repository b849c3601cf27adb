import test_tabs { css, open_tab }
import ./helpers { shares, totals }

with test_tabs

// These figures were worked out by hand.
test "the example shows every family's share of every line" {
  tab = open_tab("/")
  expect tab.texts(css(".family-heading b")) == ["Okafor", "Lindqvist", "Park", "Rivera"]
  expect shares(tab) == [
    "$60.00 $30.00 $90.00 $60.00",
    "$35.00 $60.00 $35.00 $20.00",
    "$21.34 $0.00 $21.33 $21.33",
    "$15.86 $5.29 $15.87 $10.58",
    "$8.00 $8.00 $8.00 $7.99",
    "−$1.50 −$1.50 −$1.50 −$1.50",
    "$2.39 $1.32 $2.38 $1.86",
  ]
  expect totals(tab) == [
    "Share of the party $535.54 $141.09 $103.11 $171.08 $120.26",
    "Paid to shops, less refunds $535.54 $240.00 $150.00 $81.54 $64.00",
    "Balance +$98.91 +$46.89 −$89.54 −$56.26",
  ]
}

test "each line says how it's split" {
  tab = open_tab("/")
  expect tab.texts(css(".line-name small")) == [
    "Split by children",
    "As typed, and the rest equally",
    "As typed, and the rest equally",
    "As typed, and the rest by children",
    "Split equally",
    "Refund on Balloons",
    "Delivery of Party bags and Balloons",
  ]
}
