# Shared Party Cost Sheet

Several families throw a party, and each pays for something different. This page puts the receipts
down the side and the families across the top, works out every share, and ends in a short list of
repayments and a statement that explains each family's balance.

It has no server, and saves the sheet in the browser. It's written in Stet, whose pages are
experimental, and it has only been tried in Chromium.

    stet run --watch    # serves it at http://127.0.0.1:8080
    stet prove          # proves the claims
    stet test           # runs the tests, a few of which need Chromium
    stet release        # writes the site to site/dist

## Using it

A first visit shows an example. Press **Start your own**, add the families, and add the receipts.
Then type in any purchase's cell, or use the buttons that appear under the grid.

| Type | The family pays |
|-|-|
| nothing | one share, or one for each of its children if the row is split by children |
| `3` or `3 kids` | three shares |
| `25%` | that much of the whole receipt |
| `$12` or `12.50` | just that sum |
| `x` | nothing, since it's exempt |

Enter and the up and down arrows move in a column, Tab moves along a row, and Ctrl+Z undoes. A row's
menu adds a delivery charge or a refund. Tick each repayment as it's made. **Share** copies a link
that holds the sheet as it is then, and the repayments can be copied for a group chat.

## Where the brief was silent

These are open questions, and this is how the page answers them today.

- **Is a percentage of the whole receipt, or of what the fixed sums leave?** Of the whole. Sums and
  percentages come first, and the shares divide the rest.
- **What if a row promises too much, or leaves some to nobody?** It says by how much, and is left
  out of the balances until it's mended, with its refunds and any delivery that brought it. Nothing
  is scaled to fit, so three cells of 33.33% fall short.
- **How is a delivery spread?** In proportion to each family's share of the purchases that it
  brought, before any refunds.
- **Who gets a spare cent?** Of the families whose exact share has a fraction of a cent, the one that
  has gone longest without one, working down the sheet. So editing a row can move a cent in the rows
  below it. A refund's spare cents are a gain, and have a rota of their own.
- **What if the sheet changes after someone has paid?** That repayment stays on record, and new ones
  make up the difference. Otherwise, ticking one never alters the rest.

A family that's added later takes the usual share of every row. One can't be removed while it has
paid or received money. A sheet holds 40 families and 500 rows, each under a million, in a single
currency. Choosing another currency only changes the symbol.

## The rules, and how they're kept

These are **proved** for every sheet. A proof says nothing of a call that panics.

| Rule | Where |
|-|-|
| The shares of every counted receipt, delivery and refund add up to the cent. None is negative, and each is less than a cent from the exact share. | `Ledger`, `Division` |
| A spare cent goes to a family that has waited at least as long as any that's passed over, and that family then goes to the back of the rota. | `Rota.round` |
| An exempt family pays nothing toward that item, or toward a delivery that brought only things it's exempt from. | `enter_all` |
| A fixed sum is paid exactly, a percentage is of the whole receipt, and heads divide the rest equally. Cells are refused only if they promise too much, or leave some to nobody. | `resolve` |
| A delivery is in proportion to the shares of its goods, and a refund to what each family has left in the receipt. | `spread_delivery`, `send_back` |
| No family's refunds come to more than its share of the receipt, so an exempt one gets none. | `enter_all` |
| The balances add up to zero. Making the suggested repayments leaves every one at exactly zero. | `Ledger` |
| Repayments only go from a family that owes to one that's owed, and there are fewer of them than families with a balance. | `settles` |

These are **only tested**.

- That one rota is carried down the whole sheet, that a delivery finds all of its goods, and that a
  row is left out only for the reasons that the page gives.
- That a refund counts against whoever was handed it, and that ticking a repayment records it
  against the right two families.
- That a new list of repayments is the shortest there is. It's compared with a brute-force search
  on seven families. With more than twelve unsettled, the page doesn't search, and the list may be longer.
- Reading what's typed, editing, Undo, saving, links, the CSV file, the statements, and all that's
  drawn. Page tests read the figures back and compare them with ones worked out by hand.

## The code

It's all in site/src, with each file's tests and styles beside it.

- **The rules** have no vars or views. Read them in this order: `sheet`, `rounding`, `cells`,
  `spreading`, `entries`, `ledger`, `settling` and `changes`.
- **The state** is in `party`, where every edit is one `Change` and one step of Undo.
- **The views** begin at `app`.

The page uses Stet's look, extra/data_table, extra/undo, avatar, icons, and the dialog, menus, tabs,
toasts, tooltips and shortcuts widgets. It leaves out these parts:

- data_table's `grid` edits the fields of a row's record, and here the columns are families that
  come and go. Its phone cards give each cell a line, so site/styles/cards.css has denser ones.
- `dialog.confirm` declines when a link is pasted into an open tab, which is just when the page has
  to ask, so that question is a `dialog.AlertDialog`.
- extra/sortable doesn't suit a table's rows, and reordering them would move the spare cents.
