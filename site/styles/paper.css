/* A field can't wrap its text, and a column's heading may be pages away. So a printout has its own
   copy of a row's name, amount and payer, and of the family's name in each cell. */
.on-paper { display: none }

/* Paper can't be scrolled, so each row takes as many lines as it needs, four families to a line. */
@media print {
  .on-paper { display: block; overflow-wrap: anywhere }

  .sheet-grid { font-size: 13px }
  .sheet-grid :is(table, tbody) { display: block; min-width: 0 !important }
  .sheet-grid :is(thead, colgroup, td:last-child:not([colspan]), .inline-field:not(.cell *)) { display: none }

  .sheet-grid tr:is(.line, .totals) {
    display: grid;
    grid-template-columns: repeat(4, minmax(0, 1fr));
    gap: 0.25rem 0.5rem;
    height: auto;
    padding: 0.5rem 0.75rem;
    border-top: 1px solid var(--input);
    break-inside: avoid;
  }

  .sheet-grid tr:is(.line, .totals) td {
    position: static;
    height: auto;
    padding: 0;
    border: 0;
    background: none;
    box-shadow: none;
    overflow: visible;
    white-space: normal;
  }

  .sheet-grid tr:is(.line, .totals) td:first-child { grid-column: span 2 }
  .sheet-grid :is(.line-amount, .totals td:nth-child(-n + 2)) { font-weight: 700 }
  .sheet-grid .line-payer { text-align: end }
  .sheet-grid .line-name :is(small, small > span) { white-space: normal; overflow-wrap: anywhere }

  /* Each figure is in a box with its family's name, and goes under that if there's no room beside it. */
  .sheet-grid tr:is(.line, .totals) td[data-color] {
    display: flex;
    flex-wrap: wrap;
    align-content: center;
    align-items: center;
    justify-content: end;
    column-gap: 0.3rem;
    padding: 0 0.35rem;
    border: 1px solid var(--family);
    border-inline-start-width: 3px;
    white-space: nowrap;
  }

  .sheet-grid td[data-color] > .on-paper { flex: auto; text-align: start; white-space: normal }
  .sheet-grid td.share > :is(.cell, .resolved) { width: min-content; min-width: 4rem; padding: 0; box-shadow: none }
  .sheet-grid .cell { grid-template-columns: minmax(min-content, 1fr) }
  .sheet-grid .cell .inline-field { min-width: calc(var(--characters) * 1ch); font-size: inherit }
  .sheet-grid .totals td.numeric { font-size: inherit }

  .sheet-grid tr.problem, .sheet-grid tr.problem td { display: block; height: auto; break-before: avoid }
}
