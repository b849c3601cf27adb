/* Restyles extra/data_table as the cost sheet. Its cells come from several files. */
.sheet-grid {
  --row-background: var(--card);
  margin: 0;
  padding: 0;
  font-variant-numeric: tabular-nums;
  container-type: inline-size;
}

/* A long sheet scrolls under its header. A wide one scrolls between each row's amount and its menu,
   and the current cell's column stops at either of those. */
@media screen and (width > 44rem) {
  .sheet-grid {
    --pinned-width: calc(var(--name-width) + var(--amount-width));
    max-height: max(38rem, 100dvh - 10rem);
    scroll-padding-top: 4rem;
  }

  .sheet-grid .share { scroll-margin-inline: var(--pinned-width) var(--menu-width) }

  .sheet-grid td:is(:nth-child(2), :last-child, .pinned) { position: sticky; z-index: 1 }
  .sheet-grid .line td:is(:nth-child(2), :last-child, .pinned) { background: var(--row-background) }
  .sheet-grid th:is(:first-child, :nth-child(2), :last-child, .pinned) { z-index: 4 }

  .sheet-grid :is(th, td):nth-child(2) { left: var(--name-width) }
  .sheet-grid :is(th, td):last-child { right: 0 }
  .sheet-grid .pinned { left: var(--pinned-width); right: var(--menu-width) }

  /* These show where a figure that's half scrolled away has been cut. */
  .sheet-grid :is(th, td):nth-child(2) { border-inline-end: 1px solid var(--border) }
  .sheet-grid :is(th, td):last-child:not([colspan]) { border-inline-start: 1px solid var(--border) }
  .sheet-grid td.pinned { box-shadow: 1px 0 var(--border), -1px 0 var(--border) }
}

.sheet-grid :is(th, td) { padding: 0.35rem 0.6rem; vertical-align: middle }
.sheet-grid th { background: var(--card) }
.sheet-grid :is(th, td):first-child { padding-inline-start: 1.1rem }
.sheet-grid small { display: block; color: var(--muted-foreground); font-size: 0.78rem }

.sheet-grid .family-heading { box-shadow: inset 0 -3px var(--family) }
.family-heading > * { display: flex; align-items: center; justify-content: end; gap: 0.5rem; padding-block: 0.3rem }
.family-heading > * > :last-child { min-width: 0; text-align: start }
.family-heading b { display: block; overflow: hidden; color: var(--foreground); text-overflow: ellipsis }

/* A narrow column keeps its room for the name. */
.family-heading > * { container: heading / inline-size }
@container heading (width < 7rem) {
  .family-heading .family-badge { display: none }
  .family-heading :is(b, small) { text-align: end }
}

.line-name { display: flex; align-items: center; gap: 0.5rem }
.line-name > svg { flex: none; color: var(--muted-foreground) }
.line-name > div { flex: 1; min-width: 0 }
.refund .line-name { padding-inline-start: 1rem }

.resolved { display: block; font-weight: 600 }
.refund .resolved { color: var(--success) }
.sheet-grid .resolved.nothing { color: var(--muted-foreground); font-weight: 400 }

.sheet-grid .totals td { background: var(--muted); padding-block: 0.45rem; height: auto }
/* A touch screen's text is larger, and a total has no room to grow. */
.sheet-grid .totals td.numeric { padding-inline-start: 0; font-size: 15px }
.sheet-grid .totals:last-child td { font-weight: 700 }

.sheet-grid td.share { padding: 3px }
.share > .resolved { padding-inline-end: 0.5rem }

.cell {
  display: grid;
  gap: 0;
  padding: 0.2rem 0.5rem 0.2rem 0;
  border-radius: 8px;
  background: none;
  cursor: cell;
  transition: background-color 0.15s;
}
.cell:is(:hover, .current) { box-shadow: inset 0 0 0 1px var(--family) }
.cell:focus-within { box-shadow: inset 0 0 0 2px var(--family-ink) }
.cell:has([aria-invalid="true"]) { box-shadow: inset 0 0 0 2px var(--destructive) }
.cell[data-kind]:not([data-kind="usual"], [data-kind="exempt"]) { background: var(--family-wash) }
.cell[data-kind="exempt"] {
  background: repeating-linear-gradient(-45deg, var(--family-wash) 0 5px, transparent 5px 10px);
}

.sheet-grid .cell .inline-field {
  padding: 0;
  border: 0;
  outline: 0;
  background: none;
  box-shadow: none;
  color: var(--family-ink);
  font-size: 0.85rem;
  font-weight: 700;
  cursor: inherit;
}
.cell .inline-field::placeholder { font-weight: 400 }

/* A refund's cell is a button that looks like the others. */
button.cell {
  justify-content: stretch;
  width: 100%;
  height: auto;
  border: 0;
  outline: 0;
  color: inherit;
  font: inherit;
  text-align: inherit;
  cursor: pointer;
}

.sheet-grid .problem td { padding-block: 0.4rem; background: var(--destructive-soft); white-space: normal; overflow: visible }
.problem p { position: sticky; left: 1.1rem; max-width: min(60rem, 100cqw - 2.2rem); color: var(--destructive); font-size: 0.88rem }
.left-out .line-name > svg { color: var(--destructive) }

.line-name .inline-field { margin-inline-start: -0.35rem; padding-block: 0; font-weight: 700 }
.line-name small, .line-name small > span { overflow: hidden; text-overflow: ellipsis; white-space: nowrap }
/* Small print that's in two pieces takes a line for each, if they don't fit on one. */
.line-name small:has(> span) { white-space: normal }
.line-name small > span { display: inline-block; max-width: 100%; vertical-align: top }
.sheet-grid td.line-amount { padding-inline: 0 calc(0.25rem - 1px) }
.sheet-grid td.line-payer { padding-inline: calc(0.25rem - 1px) 0 }
.line-payer select { padding-inline-end: 1.6rem }
.line-payer select:not(:hover, :focus) { background-image: none }
.sheet-grid td.line-menu { padding-inline: 0.25rem; text-align: center }
