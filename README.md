# Shared Party Cost Sheet

Several families throw a party, and each pays for something different. This page puts the receipts
down the side and the families across the top, and works out every share. It ends in a short list of
repayments, and a statement that explains each family's balance.

It has no server, and saves the sheet in the browser. It's written in Stet, whose pages are
experimental, and it has only been tried in Chromium.

    stet run --watch    # serves it at http://127.0.0.1:8080
    stet prove          # proves the claims
    stet test           # runs the tests, which need Chromium
    stet release        # writes the site to site/dist

## An example

A first visit shows a made-up party. These steps replace it with one of your own.

1. Press **Start your own**. Add Ames with two children, and Bell and Cruz with one each. Press **Done**.
2. Under the grid, add the receipt Hall for 100, paid by Ames and split **By children**.
3. Add Cake for 40, paid by Bell and split **Equally**. Type `x` in Cruz's cell and press Enter, which
   exempts Cruz from it.
4. From the menu at the end of Cake's row, choose **Add a delivery charge…** and add one of 5. The form
   starts with Bell paying, and with **Split by goods**.
5. From Hall's menu, choose **Add a refund…** and add one of 20. The form starts with Ames getting it.

The grid now has these figures.

| | Ames | Bell | Cruz |
|-|-:|-:|-:|
| Hall | $50.00 | $25.00 | $25.00 |
| Refund | −$10.00 | −$5.00 | −$5.00 |
| Cake | $20.00 | $20.00 | $0.00 |
| Delivery | $2.50 | $2.50 | $0.00 |
| Share of the party | $62.50 | $42.50 | $20.00 |
| Paid to shops, less refunds | $80.00 | $45.00 | $0.00 |
| Balance | +$17.50 | +$2.50 | −$20.00 |

**Settle up** says that Cruz pays Ames $17.50, and Cruz pays Bell $2.50. The party has no name, so **Copy
for the group chat** gives a text that begins "The party: $125.00 in all". Tick each repayment as it's
made. After the first, the page says "One repayment brings every balance to zero."

## What's proved, and what's only tested

The proofs cover how the figures are worked out on every [sound](#the-sheet) sheet, and not how they're
typed in, saved or drawn. They assume that the program doesn't panic, as it would if a number overflowed,
so the largest sheet is tested for that. These things are **proved**.

- **Shares.** A counted row's shares add up to the cent. None is negative, and each is less than a cent
  from the exact share. The exact shares of purchases, deliveries and refunds are as the rules below say,
  and spare cents go in turn. A row is left out only when it has to be, and for the reason that it gives.
- **Exemptions.** An exempt family pays nothing toward that item, or toward a delivery that brought only
  things it's exempt from.
- **Refunds.** No family's refunds come to more than its share of the receipt, and a receipt that's
  refunded in full costs every family nothing.
- **Balances.** Each is as defined below, and they add up to zero. Each statement adds up to its balance.
  A family "is all square" just when its balance is zero and every row is counted, and Settle up only
  says "All square" when every family is.
- **Repayments.** Making the open ones leaves every balance at exactly zero. They only go from a family
  that owes to one that's owed, and there are fewer of them than families with a balance.
- **Ticks.** The checklist has a box for each ticked or open repayment. Any open box can be ticked while
  the record has room, which moves its two families' balances by its sum and leaves the other repayments.
- **Payments and let-offs.** Any payment between two families is recorded, if its note fits and the
  record has room. A payment, or a let-off that's accepted, moves the two balances by its sum. Paying
  part or all of an open repayment, or letting it off, shrinks or clears it and leaves the others.
  Let-offs count oldest first, and never for more in all than the family's share. Recording or removing
  either changes no row and no share.
- **Edits.** A sheet that's read is sound, and every edit keeps it so. An exemption or a delivery's split
  stays until it's edited, or its row or family is removed. What's on record stays until it's taken off,
  which leaves the rest of the record. Undo, a link and a new sheet replace the whole sheet, so they can
  take any of these away. The page never has more to list than the sheet's limits allow, or more than 40
  open repayments.
- **Two tabs.** The check for an out-of-date tab refuses an edit unless the saved sheet is the one that
  it was meant for, and just one function saves.

The rest is **only tested**. Page tests compare the figures with ones worked out by hand, and model.tests
compares every share and balance with a plain ledger, on generated edits.

- **Saving and opening.** Tests check that every edit and Undo goes through that check and is saved, that
  a good sheet or link opens as it was, and that an unsound one is never shown. They also check that
  `is_sound` asks for all that's said below.
- **Edits.** Tests check that an edit of the families or the grid is accepted and does just what it's
  asked, and that unticking a box straight after its tick brings back the same list.
- **Repayments.** Tests cover when the list is worked out afresh, when the form warns of that, a
  payment's note, and that a let-off which fits is accepted. A brute-force search on seven families
  checks that a new list is as short as it can be.
- **Smaller figures.** These are the party's total, the totals above the Balance row, each separate line
  of a statement, and which of two families that have waited equally long gets a spare cent.
- **The page itself.** That's reading what's typed, the keys and clicks, Undo, the checklist's order, the
  CSV file, the group chat's text, all wording, and all that's drawn or printed. No test makes a true
  double tap, which was tried on an emulated phone.

## The rules

### Cells

| Type | The family pays |
|-|-|
| nothing | one share, or one for each of its children if the row is split by children |
| `3`, `3 kids`, `3 children` or `3 heads` | three shares |
| `25%` | that much of the whole receipt |
| `$12` or `12.50` | just that sum |
| `x`, `-`, `no`, `out` or `skip` | nothing, since it's exempt |

- Sums and percentages come first, and the shares divide the rest. A family that's added later takes the
  usual share of every row.
- A row that promises too much, or leaves some to nobody, isn't counted. It says by how much, and is left
  out of the balances until it's mended, with its refunds and any delivery that brought it. Nothing is
  scaled to fit, so three cells of 33.33% fall short.
- Wherever a sum is typed, a dot straight after `Fr` or `kr` belongs to the symbol. So `Fr.50` is fifty
  francs, while `$.50`, `.50` and `Fr .50` are half a unit.

### Deliveries

- **Split by goods** is in proportion to each family's share of the purchases that it brought, in whole
  cents and before any refunds. New deliveries start with it, as do saved ones that have no choice.
- **Split equally** has the families pay equal parts, whatever their shares or children. Its small print
  and its note in the CSV file end in ", split equally".
- Either way, a family with an `x` on all of the goods pays nothing. One with `$0`, `0%` or no children
  still pays its part of an equal split.
- A delivery isn't counted while it lists no goods.
- Each delivery has its own choice, in its form and its menu, which stays when its amount, payer or goods
  change.

### Refunds and spare cents

- A refund on a purchase or a delivery goes back along that receipt's exact shares, as they were before
  rounding, if that gives every family whole cents and no more than it has left in the receipt. That uses
  nobody's turn. Any other refund is divided by what each family has left. This holds on old sheets too,
  which can leave a cent to repay on one that was settled.
- A spare cent goes to the family that has gone longest without one, of those whose exact share has a
  fraction of a cent, working down the sheet. So editing a row can move a cent in the rows below it. A
  refund's spare cents are a gain, and have a rota of their own.

### Balances and statements

- A balance is what the family paid to shops, less the refunds that it was handed and its shares, on the
  rows that are counted. What it has repaid or been let off is added, and what it has received or let
  others off is taken away.
- Nobody is "all square" while a row isn't counted, on the page or in the group chat's text. A family at
  zero "is even so far", and there's "Nothing to repay on the rows counted so far."
- A statement explains each share, as in "1 of 3 shares in $9.00". It names a refund's receipt, as in
  "Unopened pack (refund on Balloons)", or "Refund on Hall" if its name is just "Refund".
- A statement lists payments after ticked repayments. It lists a let-off even while that counts for
  nothing, and gives the whole sum of one that counts for less.
- In the CSV file, a row that isn't counted has its amount in its note, as in "Not counted ($45.00)". Its
  figures are 0.00, so that the columns add up.

### Settling up

The *record* holds ticked repayments, payments and let-offs. The last two are listed under **Also on
record**, oldest first, and the group chat's text has them after the open and the ticked repayments.

- What's on record stays if the sheet then changes, and new repayments make up the difference.
- A box keeps its place when it's ticked, and a press changes no other box if the list moves under it.
  Identical repayments each have their own, and once both are ticked the lower has to be unticked first.
- **Record a payment** takes any sum from $0.01 to $999,999.99 that one family has handed to another, and
  an open repayment's **Paid another sum…** fills that form in. Its note has up to 60 characters, where an
  emoji is one and spaces at the ends are dropped.
- A tick, a let-off, or a payment of part or all of an open repayment leaves the other repayments as they
  were, even if a shorter list now exists.
- The open repayments are worked out afresh after any other payment, after a payment or a let-off is
  removed, and after a tick from before a change is unticked. The payment form warns if a repayment
  between any other pair of families would change or go. A pair is the same whichever way the money goes,
  and a repayment that's only added brings no warning.
- **Let off** gives up one open repayment. It's never shown as money paid, and has its own row in the
  grid and the CSV file, and its own section in statements.
- A family's let-offs count oldest first, up to its share of the party, and count again if the share
  rises. A new one that couldn't count in full is refused.
- **Let off all under $1.00** is one step, in the list's order. If any of them is refused, all are.
- A double click records or removes a payment or a let-off just once.

### The sheet

- A sheet holds 40 families, 500 rows that are each under a million, and 1,000 things on record, whose
  ticks can come to about 500 billion. A name can be of any length.
- It has a single currency, and choosing another only changes the symbol.
- A family can't be removed while it has paid or received money, or a let-off names it.
- A sheet is **sound** if it keeps to these limits, no id is used twice, every family and row has a name,
  and no two families have the same one. Its payers and cells name families that are on it, each thing on
  record is between two of them, no note is too long, and a delivery lists only purchases above it.
- **Share** copies a link that holds the sheet as it is then.
- The page says that it can't read a saved sheet or a link that isn't sound, and doesn't try to mend it.
  The next edit moves such saved text to the browser's key `party-sheet.unread`, which isn't shown.
- Two open tabs show the same sheet. One that has missed a save refuses its next edit, tick or Undo, says
  so, and catches up.

### Typing and Undo

- After a click or a double click anywhere on a cell, typing replaces what it holds. The buttons that
  appear under the grid fill it in too. Clicking a refund's cell explains that part.
- Enter, Shift+Enter and the up and down arrows move in a column, and Tab moves along a row.
- Typing is saved at Enter, or when the field is left. It's dropped, with a notice, if that field changes
  under it.
- Undo goes back up to 200 steps. Ctrl+Z, and Ctrl+Shift+Z or Ctrl+Y, do what the Undo and Redo buttons
  do, unless the focused field holds unfinished typing. Then Ctrl+Z takes back all of that typing and
  nothing else, and the key for redo brings it back if the sheet has nothing to redo. While the form for
  a payment, a refund or a delivery is open, the keys change nothing behind it.

### Screens and paper

- Seven families with short names and sums under 1,000 fit a window 1280 px wide. A wider grid scrolls
  sideways, and keeps each row's name, amount, menu and "Not counted" sentence in view. The current
  cell's column stays in view too, until the bar under the grid is closed.
- On any screen from 360 px wide, a sum is shown whole. On a phone each row is a card, where a family's
  name may be shortened with "…", and long sums take a line each.
- A printout fits upright Letter or A4 with any number of families. Each row has its whole name, amount
  and payer, and then its shares, four to a line, each in a box with its family's name. So do the totals.

## Limits

- A let-off outlives its receipt. If Ames lets Bell off $30 of Hall and Hall is then removed, Ames bears
  $30 of Bell's other shares, with no warning.
- A delivery by goods magnifies their spare cent. On candles at $1.00, split equally, a delivery of $30.00
  is $10.20, $9.90 and $9.90.
- With more than twelve families unsettled, the page doesn't search for the shortest list of repayments,
  and its list can be nearly twice as long.
- A sheet that's replaced is gone after a reload, unless its link was copied. The page asks first.
- A reload loses unfinished typing, and a browser that's killed can lose its last minute of saves. Of two
  tabs' saves within a few milliseconds, one can be lost. None of these brings a notice.
- Looking at another tab ends the entry that's being typed, so what's typed next replaces it.
- The down arrow in "Paid by" changes who paid, and doesn't move down a row.
- The buttons under the grid drop what's been typed. On a row that isn't counted, Fixed and Percent start
  from zero.
- Another currency's symbol is ignored, so `£30` on a sheet in dollars is $30.00.
- Above a phone's width, the columns are sized for a font about as wide as Arial.

## The code

It's all in site/src, with each file's tests and styles beside it. Tests that span several files are
named for their subject, such as paper.tests, and they share the steps in helpers.tests.

- **The rules** have no vars or views. Read them in this order: `sheet`, `rounding`, `cells`, `lines`,
  `deliveries`, `refunds`, `entries`, `postings`, `ledger`, `settling`, `changes` and `summary`. The
  edits of families, rows and the record are in changes/, and the reasons to refuse one in `refusals`.
- **A few words** have one meaning each. A *repayment* is a sum that the page suggests, and a *tick*
  records that one was made. A *payment* is any other money that passed between families. A payment or
  a let-off is a `Dealing` on the sheet, and a `Posting` once the ledger knows what it counts for.
- **The promises** are the claims beside the code, chiefly on `Ledger`, `enter_all` and `apply`, and the
  files in promises/. A folder called proofs holds only steps toward them. None of that runs. A spec
  function, or the ledger in model.tests, is kept apart from the code that it checks on purpose.
- **The state** is in `party`, where every edit is one `Change` and one step of Undo.
- **The views** begin at `app`. A field for text is an `InlineField` or a `FormField`, which take
  Ctrl+Z to `undo_keys`. site/styles has the grid's layouts for a wide screen, a phone and paper.

The page uses Stet's look, extra/data_table, extra/undo, avatar, icons, and the dialog, menus, tabs,
toasts, tooltips and shortcuts widgets. It leaves out these parts.

- data_table's `grid` edits the fields of a row's record, and here the columns are families that
  come and go. Its phone cards give each cell a line, so site/styles/cards.css has denser ones.
- `dialog.confirm` declines when a link is pasted into an open tab, which is just when the page has
  to ask, so that question is a `dialog.AlertDialog`.
- extra/sortable doesn't suit a table's rows, and reordering them would move the spare cents.
