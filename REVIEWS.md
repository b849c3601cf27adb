# Reviews

## 2027-01-09, at 3cf974a

No sum was worked out wrongly, and no saved work was lost. The three bugs are in how the grid is drawn.

### What was tried

All of it was on the built site in Chromium, with emulated phones.

- About 950 random steps through the page's own controls, on 24 sheets. After each, every share and
  balance was compared with a separate ledger in exact fractions, and the repayments with the shortest
  list. Each sheet's CSV file, link and reload agreed too.
- 35 odd entries in a cell, and names with emoji, markup, formulas, Hebrew or 3,000 letters.
- A double click on Remove, Share and CSV in mid-typing, two tabs, an out-of-date tab, full storage, a
  saved sheet that was cut short, and replacing a sheet and getting it back by Undo and by link.
- 40 families, 500 rows and 1,000 things on record, which opened in 1 s and took 0.25 s for an edit.
- Long sheets on a phone, and printing.

Two saves in the same few milliseconds, and a killed browser, weren't tried.

### Bugs

**1. On a phone, a share loses its last digits, with no sign that it's cut.**

- Input: a screen 360 px wide, and the families Richardson, Lindqvist and Papadopoulos. Richardson pays
  $1,000.00 for Hall, split equally, and is handed a refund of $400.00 on it.
- Right: Richardson's part of the refund reads −$133.34. A cut figure reads as another sum.
- Seen: it reads "−$133.3". In crowns, with Hall at 10,000 and a refund of 4,000, Richardson's
  kr 3,333.34 reads "kr 3,333", and its −kr 1,333.34 reads "−kr 1,33". Four of those six shares still
  overrun their cells at 390 px, and three at 412 px. The statements have the right figures.

**2. A printout cuts off amounts, payers and whole columns.**

- Input: print the example, upright on Letter paper, with the default settings.
- Right: every amount and payer can be read. README.md doesn't promise printing, but the page has
  styles and a test for it, and paper can't be scrolled.
- Seen: $240.00 and $150.00 print as "$240…" and "$150…", and each payer as one letter. With seven
  families, Hall at $1,000.00, a refund of $200.00 on it, and Cake at $125.50 with $12.50 in one cell,
  the amounts are "$1,0…", "$200…" and "$125…". With nine, the last family's column runs off the paper.

**3. A click on a cell is lost if it also makes a "Not counted" line come or go above it.**

- Input: in the example, type `$200` in Okafor's part of Magician, without Enter. Click the figure
  $21.33 in Park's part of Dinosaur cake, type `x`, and press Enter.
- Right: Park is exempt from the cake, as it is if the first entry is `$10`.
- Seen: no cell gets the focus, the `x` goes nowhere with no notice, and Park still pays for the cake.
  Mending a row that isn't counted loses the click too. A click on a cell's upper line works.

### For the owner to decide

Each of these follows README.md, and could still cost or surprise someone. The families are Ames, Bell
and Cruz unless it says otherwise.

- **A let-off outlives the debt that it forgave.** Ames pays $90 for Hall and lets Bell off $30, and
  Cruz pays $90 for Cake. Remove Hall, and Ames pays Cruz $60 while Bell pays nothing. So Ames now hands
  over $30 of its own for Bell's cake, and nothing warns of it.
- **`x` and `$0` differ on a delivery that's split equally.** Of a $9.00 van, Bell pays nothing with `x`
  on the goods, and $3.00 with `$0`. This is README.md's open question.
- **A delivery by goods magnifies a spare cent.** Candles at $1.00, split equally, with a delivery of
  $30.00, make that $10.20, $9.90 and $9.90. It takes goods that cost far less than their delivery.
- **Past twelve unsettled families, the list can be nearly twice the shortest.** Fourteen families that
  could settle in seven pairs were given 13 repayments.
- **A reload drops what's being typed in a cell,** and doesn't ask first.
- **A sheet that's replaced is gone after a reload,** unless its link was copied. The page does ask
  first, and says so.
