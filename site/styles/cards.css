/* On a phone each row becomes a card. The table's own cards give every cell a line, which makes a
   long page of a few families, so these are two cells wide. A sum is never narrowed. Its
   family's name is shortened instead, and on a row with long sums each share takes a whole line. */
@media screen and (width <= 44rem) {
  .sheet-grid :is(table, tbody) { display: block; min-width: 0 !important }
  .sheet-grid :is(thead, colgroup) { display: none }

  /* The balances under the grid have these figures, in a form that suits a phone. */
  .sheet-grid tr.totals { display: none }

  .sheet-grid tr.line {
    --share-width: max(40%, var(--longest-sum) * 1ch + 4.75rem);
    position: relative;
    display: flex;
    flex-wrap: wrap;
    gap: 0.25rem 0.5rem;
    height: auto;
    padding: 0.8rem 0.75rem;
    border-top: 1px solid var(--border);
    background: none;
  }

  /* This keeps an odd cell at the end to its half of the line. */
  .sheet-grid tr.line::after { content: ""; flex: 1 0 var(--share-width) }

  .sheet-grid tr.line td {
    position: static;
    display: flex;
    flex: 1 0 30%;
    min-width: min-content;
    align-items: center;
    gap: 0.3rem;
    height: auto;
    padding: 0;
    border: 0;
    background: none;
    box-shadow: none;
  }

  .sheet-grid tr.line td[data-label]::before {
    content: attr(data-label);
    overflow: hidden;
    color: var(--muted-foreground);
    font-size: 0.85rem;
    text-overflow: ellipsis;
    white-space: nowrap;
  }

  .sheet-grid tr.line td.share::before { flex: 100 0 auto; width: 3rem; max-width: max-content }

  .sheet-grid tr.line td > * { flex: 1; width: 0; text-align: end }
  .sheet-grid tr.line td.share > * { flex-basis: 4.75rem; min-width: min-content }
  .sheet-grid tr.line td > .line-name { text-align: start }
  .sheet-grid tr.line td:first-child { flex-basis: 100%; min-width: 0; padding-inline-end: 2.5rem }
  .sheet-grid tr.line td.line-menu { position: absolute; inset: 0.8rem 0.5rem auto auto; width: 2rem }
  .sheet-grid tr.line td.line-payer select { padding-inline-end: 0.35rem; background-image: none }

  .sheet-grid tr.line td.share {
    flex-basis: var(--share-width);
    min-height: 2.2rem;
    padding-inline-start: 0.4rem;
    border-inline-start: 3px solid var(--family);
  }

  .sheet-grid tr.line .cell { grid-template-columns: minmax(min-content, 1fr); padding-inline-start: 0.25rem }
  .sheet-grid tr.line .cell small { white-space: normal }

  /* A field doesn't widen its cell as text would. A sum needs at most a digit's width a character. */
  .sheet-grid tr.line .cell .inline-field { min-width: calc(var(--characters) * 1ch) }
  .sheet-grid tr.line .line-amount .inline-field { min-width: calc(var(--characters) * 1ch + 0.5rem) }

  /* A phone zooms in on a field whose text is smaller than this. */
  .sheet-grid tr.line .inline-field { font-size: 16px }

  .sheet-grid tr.problem, .sheet-grid tr.problem td { display: block; height: auto }
}
