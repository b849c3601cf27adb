# Shared Party Cost Sheet

Several families throw a party, and each pays for something different. This page puts the receipts
down the side and the families across the top, works out every share, and ends in a short list of
repayments and a statement that explains each family's balance.

It has no server, and saves the sheet in the browser. It's written in Stet, whose pages are
experimental, and it has only been tried in Chromium.

    stet run --watch    # serves it at http://127.0.0.1:8080
    stet prove          # proves the claims
    stet test           # runs the tests, a few of which need Chromium
    stet release        # writes the site to site/dist

## Using it

A first visit shows an example. Press **Start your own**, add the families, and add the receipts.
Then type in any purchase's cell, or use the buttons that appear under the grid.

| Type | The family pays |
|-|-|
| nothing | one share, or one for each of its children if the row is split by children |
| `3` or `3 kids` | three shares |
| `25%` | that much of the whole receipt |
| `$12` or `12.50` | just that sum |
| `x` | nothing, since it's exempt |

Wherever a sum is typed, a dot straight after `Fr` or `kr` belongs to the symbol. So `Fr.50` is fifty
francs, while `$.50`, `.50` and `Fr .50` are half a unit.

Click or double-click anywhere on a cell, and typing replaces what it holds. Enter and the up and down
arrows move in a column, and Tab moves along a row. A row's menu adds a delivery charge or a refund, and
clicking a refund's cell explains that part. Tick each repayment as it's made. **Share** copies a link
that holds the sheet as it is then, and the repayments can be copied for a group chat.

Ctrl+Z, and Ctrl+Shift+Z or Ctrl+Y, do what the Undo and Redo buttons do, unless the focused field holds
unfinished typing. Then Ctrl+Z takes back all of that typing and nothing else, and the key for redo
brings it back if the sheet has nothing to redo. While the form for a payment, a refund or a delivery
is open, the keys change nothing behind it.

Seven families with short names and sums under 1,000 fit a window 1280 px wide. A wider grid scrolls
sideways, and keeps each row's name, amount, menu and "Not counted" sentence in view. The current cell
stays in view too, with the rest of its family's column, until the bar under the grid is closed.

On any screen from 360 px wide, a sum is shown whole. On a phone each row is a card, where a family's
name may be shortened with "…", and long sums take a line each.

A printout fits upright Letter or A4 with any number of families. Each row has its whole name, amount
and payer, and then its shares, four to a line, each in a box with its family's name. So do the totals.

## Deliveries

A delivery's menu, and the form that adds one, offer two ways to split it.

- **Split by goods** is in proportion to each family's share of the purchases that it brought, before
  any refunds. New deliveries start with it, and so do those on old sheets and links.
- **Split equally** has the families pay equal parts, whatever their shares of the goods and however
  many children they have. Its small print and its note in the CSV file end in ", split equally", and
  a statement explains a part as "1 of 3 shares in $9.00".
- **A family that's exempt from all of the goods pays nothing,** either way. That takes an `x` in its
  cell on each of them. If Bell is exempt from Cake, its $9.00 Van costs Ames and Cruz $4.50 each. A
  family with `$0`, `0%` or no children still pays its part of an equal split.
- **Either way, it isn't counted** while it lists no goods, or any of them isn't counted. Its spare
  cents and its refunds follow the same rules as any other row's.
- **The choice belongs to that one delivery,** and stays when its amount, payer or goods change.

## Payments and let-offs

**Record a payment**, above the grid, takes any sum from $0.01 to $999,999.99 that one family has
handed to another, with a note of up to 60 characters. An open repayment's menu has **Paid another
sum…**, which fills that form in, and **Let off**. Payments and let-offs are listed under **Also on
record**, oldest first.

- **A payment of part or all of an open repayment** shrinks it, and leaves the others as they were,
  even if a shorter list now exists.
- **Any other payment works the open repayments out afresh,** and so does removing a payment or a
  let-off. The form warns if a repayment between any other pair of families would change or go.
- **A let-off gives up one open repayment,** and leaves the others. It moves the two balances as a
  payment would, but is never shown as money paid. It has its own row in the grid and the CSV file, and
  its own section in statements.
- **A family is never let off more than its share of the party.** Its let-offs count oldest first, up
  to that share, and count again if the share rises. A new one that couldn't count in full is refused.
- **Let off all under $1.00** is one step, in the list's order. If any of them is refused, all are.
- **The group chat's text** has the open repayments, then the ticked ones, then these.

The owner has settled these too.

- A pair of families is the same pair whichever way the money goes, and a repayment that's only added
  brings no warning.
- A note's characters are counted as a reader would, so an emoji is one. Spaces at its ends are dropped.
- A statement lists payments after ticked repayments. It lists a let-off even while that counts for
  nothing, and gives the whole sum of one that counts for less.

## Where the brief was silent

The owner has settled these rules.

- **A percentage is of the whole receipt.** Sums and percentages come first, and the shares divide
  the rest.
- **A row that promises too much, or leaves some to nobody, isn't counted.** It says by how much, and
  is left out of the balances until it's mended, with its refunds and any delivery that brought it.
  Nothing is scaled to fit, so three cells of 33.33% fall short.
- **A refund goes back along its receipt's exact shares,** as they were before rounding, if that gives
  every family a whole number of cents and no more than it has left in the receipt. That uses no spare
  cent, and nobody's turn. Any other refund is divided by what each family has left, so a full refund
  returns each share exactly. A delivery's refunds follow the same rule. A sheet that was saved or
  shared before this rule follows it too, which can leave a cent to repay.
- **A statement names a refund's receipt,** as in "Unopened pack (refund on Balloons)", or "Refund on
  Hall" if its name is just "Refund".
- **A spare cent goes to the family that has gone longest without one,** of those whose exact share has
  a fraction of a cent, working down the sheet. So editing a row can move a cent in the rows below it.
  A refund's spare cents are a gain, and have a rota of their own.
- **A repayment stays on record if the sheet then changes,** and new ones make up the difference.
  Otherwise, ticking one never alters the rest. Unticking one from before the change works the open
  ones out afresh, which can alter those of other families too.
- **Identical repayments each have their own box.** Once both are ticked, the lower one has to be
  unticked first.
- **A saved sheet or a link has to be sound,** as defined below. Otherwise the page says that it can't
  be read, and doesn't try to mend it. The next edit moves the saved text to the browser's key
  `party-sheet.unread`, which the page doesn't show.
- **Two open tabs show the same sheet.** One that has missed a save refuses its next edit, tick or
  Undo, says so, and catches up. Browsers can't lock this storage, so of two saves within a few
  milliseconds one can still be lost.
- **Typing is saved at Enter, or when the field is left.** A reload before that loses it, and it's
  dropped, with a notice, if that field changes under it. A browser that's killed can lose its last
  minute of saves.
- **Nobody is "all square" while a row isn't counted,** on the page or in the group chat's text. A
  family at zero "is even so far", and there's "Nothing to repay on the rows counted so far."
- **In the CSV file, a row that isn't counted** has its amount in its note, as in "Not counted
  ($45.00)". Its figures are 0.00, so that the columns add up.

A family that's added later takes the usual share of every row. One can't be removed while it has
paid or received money, or a let-off names it. A sheet holds 40 families, 1,000 things on record
(ticked repayments, payments and let-offs together), and 500 rows, each under a million, in a single
currency. Choosing another currency only changes the symbol. A name can be of any length.

## The rules, and how they're kept

A sheet is **sound** if it keeps to the limits, no id is used twice, every family and row has a name,
and no two families have the same one. Its payers and cells name families that are on it, each
repayment, payment and let-off on record is between two of them, no note is over 60 characters, and a
delivery lists only purchases above it.

The rules in these tables are **proved** for every sound sheet. The proofs cover how the figures are
worked out, and not how they're typed in, saved or drawn. They also assume that the program doesn't
panic, as it would if a number overflowed, so the largest sheet is tested for that.

| Shares | Where |
|-|-|
| The shares of every counted receipt, delivery and refund add up to the cent. None is negative, and each is less than a cent from the exact share. | `Ledger`, `Division` |
| A row is left out only when it has to be, and for the reason that it gives. | `Ledger`, `promises` |
| A fixed sum is paid exactly, a percentage is of the whole receipt, and the head counts divide the rest. | `Ledger`, `is_resolved` |
| A delivery that's split by goods is in proportion to each family's share of them, in whole cents. One that's split equally is in equal parts, among the families that aren't exempt from all of its goods. | `Ledger`, `is_spread` |
| A refund follows its receipt's exact shares, if that gives every family whole cents and no more than it has left in the receipt. Any other refund is in proportion to what each has left. | `Ledger`, `is_sent_back` |
| No family's refunds come to more than its share of the receipt. A receipt that's refunded in full costs every family nothing. | `enter_all` |
| Spare cents go to the families that have gone longest without one, of those whose exact share has a fraction of a cent. Refunds have a rota of their own. | `Ledger`, `take_turns` |
| An exempt family pays nothing toward that item, or toward a delivery that brought only things it's exempt from. | `enter_all` |

| Balances and repayments | Where |
|-|-|
| A balance is what the family paid to shops, less the refunds that it was handed and its shares, on the rows that are counted. What it has repaid or been let off is added, and what it has received or let others off is taken away. | `Ledger` |
| The balances add up to zero, and each family's statement adds up to its balance. | `Ledger`, `statement` |
| Making the open repayments leaves every balance at exactly zero. | `ticking` |
| Open repayments only go from a family that owes to one that's owed, and there are fewer of them than families with a balance. | `settles` |
| The checklist has a ticked box for each repayment that's been made, and an open one for each that's still to make. | `checklist` |
| Ticking a box records that repayment, moves its two families' balances by its sum, and leaves the other repayments. Any open box can be ticked, until the record is full or the ticked ones come to about 500 billion. | `ticking` |
| A family "is all square" just when its balance is zero and every row is counted. Settle up only says "All square" when every family is. | `standing`, `lead` |

| Payments and let-offs | Where |
|-|-|
| Any payment between two families is recorded, if its note fits and the record has room. It moves their balances by its sum. | `apply`, `paying` |
| Paying part or all of an open repayment shrinks or clears it, and leaves the others. | `paying` |
| A let-off that's accepted moves the balances as if it had been paid. That repayment goes, and the others stay. | `paying` |
| A family's let-offs count oldest first, and never for more in all than its share of the party. | `Ledger`, `are_posted` |
| Recording or removing a payment or a let-off changes no row and no share. | `paying` |

| What an edit keeps | Where |
|-|-|
| An exemption stays until its cell is edited or emptied, or its row or family is removed. | `exemptions` |
| A delivery stays split as was chosen, until that's chosen again or it's removed. | `spreads` |
| A ticked repayment, a payment or a let-off stays on record until it's taken off, and taking one off leaves the rest of the record. | `apply` |
| A sheet that's read is sound, and every edit keeps it so. | `read`, `apply` |
| The page never has more than 40 families, 500 rows, 1,000 things on record or 40 open repayments to list. | `is_small_enough_to_draw` |
| The check for an out-of-date tab refuses an edit unless the saved sheet is the one that it was meant for. | `apply_if_seen` |

Undo, a link and a new sheet replace the whole sheet, so they can take away an exemption, a delivery's
split or anything on record.

These are **only tested**.

- **Saving.** That every edit and Undo goes through the check for an out-of-date tab, with the sheet
  on screen, and that the result is saved. It's proved that just one function saves (`app`).
- **Opening.** That a good saved sheet or link opens as it was, and that the page never shows an unsound
  one. Also that `is_sound` asks for all that's said above.
- **Old sheets.** That their deliveries are split by goods, and that a sheet with none split equally
  gives the figures that it did before there was a choice.
- **Edits.** That an edit of the families or the grid is accepted, and does just what it's asked,
  beyond what the last table says.
- **Unticking.** That unticking a box takes its own repayment off the record, and that doing so straight
  after the tick brings back the same list.
- **The boxes.** That a box keeps its place when it's ticked, and that a press changes no other box if
  the list moves under it.
- **Payments.** That a note is kept, and how its length is counted. That any other payment, or a
  removal, works the repayments out afresh, and when the form warns of that.
- **Let-offs.** That one which fits is accepted, that it's never shown as money paid, and which
  repayments are under $1.00.
- **Double clicks.** That one records or removes a payment or a let-off just once, and that typing goes
  into the cell that was clicked. No test makes a true double tap, which was tried on an emulated phone.
- **The keys for undo and redo,** from each kind of field, control and form.
- **Whole sums.** That none is cut off from 360 px wide, or at the widths of Letter and A4. The columns
  of a grid that's wider than a phone are sized for a font about as wide as Arial.
- **Ties.** Which of two families that have waited equally long gets a spare cent. model.tests compares
  every share and balance with a plain ledger, on generated edits.
- **The shortest list.** That a new list of repayments is as short as it can be, by a brute-force search
  on seven families. With more than twelve unsettled, the page doesn't search, and it may be longer.
- **Totals and statements.** The party's total, each family's totals above the Balance row, and each
  separate line of a statement.
- **The page itself.** Reading what's typed, Undo, the CSV file, the group chat's text, all wording, and
  all that's drawn. That includes nothing else saying "all square" while a row isn't counted. Page tests
  compare the figures with ones worked out by hand, and measure what stays in view on a wide grid.

## The code

It's all in site/src, with each file's tests and styles beside it.

- **The rules** have no vars or views. Read them in this order: `sheet`, `rounding`, `cells`,
  `spreading`, `entries`, `postings`, `ledger`, `settling`, `changes` and `summary`. A payment or a
  let-off is a `Dealing` on the sheet, and a `Posting` once the ledger knows what it counts for.
- **What's promised** of the lines is in `promises`, of the checklist in `ticking`, of payments and
  let-offs in `paying`, and of the edits in `exemptions` and `spreads`. None of those runs. The longer
  proofs are in site/src/proofs.
- **The state** is in `party`, where every edit is one `Change` and one step of Undo.
- **The views** begin at `app`. A field for text is an `InlineField` or a `FormField`, which take
  Ctrl+Z to `undo_keys`. site/styles has the grid's layouts for a wide screen, a phone and paper.

The page uses Stet's look, extra/data_table, extra/undo, avatar, icons, and the dialog, menus, tabs,
toasts, tooltips and shortcuts widgets. It leaves out these parts:

- data_table's `grid` edits the fields of a row's record, and here the columns are families that
  come and go. Its phone cards give each cell a line, so site/styles/cards.css has denser ones.
- `dialog.confirm` declines when a link is pasted into an open tab, which is just when the page has
  to ask, so that question is a `dialog.AlertDialog`.
- extra/sortable doesn't suit a table's rows, and reordering them would move the spare cents.
