/* On a phone each row becomes a card. The table's own cards give every cell a line, which makes a
   long page of a few families, so these are two cells wide. */
@media screen and (width <= 44rem) {
  .sheet-grid :is(table, tbody) { display: block; min-width: 0 !important }
  .sheet-grid :is(thead, colgroup) { display: none }

  /* The balances under the grid have these figures, in a form that suits a phone. */
  .sheet-grid tr.totals { display: none }

  .sheet-grid tr.line {
    position: relative;
    display: grid;
    grid-template-columns: repeat(2, minmax(0, 1fr));
    gap: 0.25rem 0.5rem;
    height: auto;
    padding: 0.8rem 0.75rem;
    border-top: 1px solid var(--border);
    background: none;
  }

  .sheet-grid tr.line td {
    position: static;
    display: flex;
    align-items: center;
    gap: 0.3rem;
    height: auto;
    padding: 0;
    border: 0;
    background: none;
    box-shadow: none;
  }

  .sheet-grid tr.line td[data-label]::before {
    content: attr(data-label);
    max-width: 50%;
    overflow: hidden;
    color: var(--muted-foreground);
    font-size: 0.85rem;
    text-overflow: ellipsis;
    white-space: nowrap;
  }

  .sheet-grid tr.line td > * { flex: 1; width: 0; text-align: end }
  .sheet-grid tr.line td > .line-name { text-align: start }
  .sheet-grid tr.line td:first-child { grid-column: 1 / -1; padding-inline-end: 2.5rem }
  .sheet-grid tr.line td.line-menu { position: absolute; inset: 0.8rem 0.5rem auto auto; width: 2rem }
  .sheet-grid tr.line td.line-payer select { padding-inline-end: 0.35rem; background-image: none }

  .sheet-grid tr.line td.share {
    min-height: 2.2rem;
    padding-inline-start: 0.4rem;
    border-inline-start: 3px solid var(--family);
  }

  .sheet-grid tr.line .cell small { white-space: normal }

  /* A phone zooms in on a field whose text is smaller than this. */
  .sheet-grid tr.line .inline-field { font-size: 16px }

  .sheet-grid tr.problem, .sheet-grid tr.problem td { display: block; height: auto }
}
