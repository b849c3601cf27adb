# Reviews

## 2027-01-09, at 3cf974a

No sum was worked out wrongly, and no saved work was lost. The three bugs are in how the grid is drawn.

### What was tried

All of it was on the built site in Chromium, with emulated phones.

- About 950 random steps through the page's own controls, on 24 sheets. After each, every share and
  balance was compared with a separate ledger in exact fractions, and the repayments with the shortest
  list. Each sheet's CSV file, link and reload agreed too.
- 35 odd entries in a cell, and names with emoji, markup, formulas, Hebrew or 3,000 letters.
- A double click on Remove, Share and CSV in mid-typing, two tabs, an out-of-date tab, full storage, a
  saved sheet that was cut short, and replacing a sheet and getting it back by Undo and by link.
- 40 families, 500 rows and 1,000 things on record, which opened in 1 s and took 0.25 s for an edit.
- Long sheets on a phone, and printing.

Two saves in the same few milliseconds, and a killed browser, weren't tried.

### Bugs

**1. On a phone, a share loses its last digits, with no sign that it's cut.**

- Input: a screen 360 px wide, and the families Richardson, Lindqvist and Papadopoulos. Richardson pays
  $1,000.00 for Hall, split equally, and is handed a refund of $400.00 on it.
- Right: Richardson's part of the refund reads −$133.34. A cut figure reads as another sum.
- Seen: it reads "−$133.3". In crowns, with Hall at 10,000 and a refund of 4,000, Richardson's
  kr 3,333.34 reads "kr 3,333", and its −kr 1,333.34 reads "−kr 1,33". Four of those six shares still
  overrun their cells at 390 px, and three at 412 px. The statements have the right figures.

**2. A printout cuts off amounts, payers and whole columns.**

- Input: print the example, upright on Letter paper, with the default settings.
- Right: every amount and payer can be read. README.md doesn't promise printing, but the page has
  styles and a test for it, and paper can't be scrolled.
- Seen: $240.00 and $150.00 print as "$240…" and "$150…", and each payer as one letter. With seven
  families, Hall at $1,000.00, a refund of $200.00 on it, and Cake at $125.50 with $12.50 in one cell,
  the amounts are "$1,0…", "$200…" and "$125…". With nine, the last family's column runs off the paper.

**3. A click on a cell is lost if it also makes a "Not counted" line come or go above it.**

- Input: in the example, type `$200` in Okafor's part of Magician, without Enter. Click the figure
  $21.33 in Park's part of Dinosaur cake, type `x`, and press Enter.
- Right: Park is exempt from the cake, as it is if the first entry is `$10`.
- Seen: no cell gets the focus, the `x` goes nowhere with no notice, and Park still pays for the cake.
  Mending a row that isn't counted loses the click too. A click on a cell's upper line works.

### For the owner to decide

Each of these follows README.md, and could still cost or surprise someone. The families are Ames, Bell
and Cruz unless it says otherwise.

- **A let-off outlives the debt that it forgave.** Ames pays $90 for Hall and lets Bell off $30, and
  Cruz pays $90 for Cake. Remove Hall, and Ames pays Cruz $60 while Bell pays nothing. So Ames now hands
  over $30 of its own for Bell's cake, and nothing warns of it.
- **`x` and `$0` differ on a delivery that's split equally.** Of a $9.00 van, Bell pays nothing with `x`
  on the goods, and $3.00 with `$0`. This is README.md's open question.
- **A delivery by goods magnifies a spare cent.** Candles at $1.00, split equally, with a delivery of
  $30.00, make that $10.20, $9.90 and $9.90. It takes goods that cost far less than their delivery.
- **Past twelve unsettled families, the list can be nearly twice the shortest.** Fourteen families that
  could settle in seven pairs were given 13 repayments.
- **A reload drops what's being typed in a cell,** and doesn't ask first.
- **A sheet that's replaced is gone after a reload,** unless its link was copied. The page does ask
  first, and says so.

## 2027-01-09, a second look, at e31732e

The code is as it was for the review above, so its bugs are still open. This one found three more, all in
taking input, and again none in the sums.

### What was tried

All of it was on the built site in Chromium.

- Ctrl+Z from the forms, the dialogs and the checklist. Tab both ways through 80 rows, an input method,
  a held key, and switching tabs in mid-typing.
- Clicks, double clicks and taps on both lines of a cell, and near the foot of the window.
- Sums as they're written in other countries, and family names that look alike.
- 12 sheets of up to 40 families and some 470 rows, with receipts near $999,999.99. Every share and balance
  in the CSV file agreed with exact fractions, and ticking every repayment left all square.
- 250 deliveries of 250 purchases each, which opened in about 1 s and took 0.4 s for an edit.
- Back and Forward around a link, blocked storage, a killed browser, and two saves at the same moment.
- A tablet, a phone on its side, dark mode, and large sums in four currencies on a laptop.

Other browsers, real phones and screen readers weren't tried.

### Bugs

**1. After a receipt is added, Ctrl+Z leaves it there, and wipes out an earlier edit.**

- Input: in the example, type `25%` in Park's part of Dinosaur cake, and press Enter. Add the receipt
  Pizza, 30, paid by Park. Leave the focus where the page puts it, press Ctrl+Z three times, and click
  on a blank part of the page.
- Right: the first press takes Pizza away, as the Undo button would. README.md says that Ctrl+Z undoes.
  The 25% is older, so it shouldn't go while Pizza stays.
- Seen: the first two presses only move the focus within the empty form. The third empties Park's cell,
  and the click saves that with no notice, so Park's share goes from $16.00 to $21.33. Pizza is still
  there. An amount that was corrected from $240.00 to $240.50 goes back in the same way, and is still
  $240.00 after a reload. The Undo button brings the lost edit back, if someone notices it in time.

**2. A double click on a cell sends what's typed to another receipt, or nowhere.**

- Input: open the example in a window of 1366 × 550 px. Double-click "3 kids" in Park's part of Party
  bags, type `x`, and press Enter.
- Right: Park is exempt from Party bags, as it is after a single click. A double click is how people
  edit a cell in a spreadsheet.
- Seen: the page scrolls between the two clicks. Park is exempt from **Balloons**, and still pays for
  Party bags. It takes a cell near the foot of the window, such as the sixth of twelve rows at
  1366 × 650 px.
- Also seen, with no scrolling: at 1366 × 800 px, double-click the figure $35.00 in Park's part of
  Magician, type `x`, and press Enter. No field has the focus, and Park still pays $35.00, with no
  notice. A double tap on a phone loses the focus too.

**3. `Fr.50` is read as 50 centimes.**

- Input: choose Francs. Ames pays 150 for Hall, shared with Bell and Cruz. Record that Bell paid Ames
  `Fr.50`.
- Right: that's fifty francs, since the dot belongs to the abbreviation, and Bell is all square. Refusing
  it would do too, as the page refuses `Fr. 50`.
- Seen: "Bell paid Ames Fr 0.50", and Bell still pays Ames Fr 49.50. A receipt of `kr.50` or `Fr.5` is
  entered as 0.50, and `Fr.20` in a cell as 0.20.

### For the owner to decide

These are in the example, and are besides those above.

- **Looking at another tab in mid-typing ends the entry.** Type `$1` in Park's part of Magician, check
  the receipt in another tab, come back, and finish with `5` and Enter. The `5` replaces the `$1`, so
  Park has "5 kids" and pays $58.33, not $15.00.
- **The down arrow in "Paid by" changes who paid.** It's the browser's way with a list, but in the other
  fields that key moves down a row. One press credits Magician's $150.00 to Park, and is saved.
- **The buttons under the grid drop what's been typed.** Type `12` in Park's part of Magician and press
  Fixed, and the cell holds $35.00. On a row that isn't counted, Fixed and Percent start from zero, so
  Lindqvist's 40% becomes $0.00, and stays so when the row is mended.
- **Another currency's symbol is ignored.** `£30` on a sheet in dollars is entered as $30.00.
- **Both of README.md's gaps in saving are real, and give no notice.** A receipt was lost when the browser
  was killed about a second later, though not after eight. Of two tabs' saves at the same moment, one
  was lost, but that took a script.
