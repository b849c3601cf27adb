/* Restyles extra/data_table as the cost sheet. Its cells come from several files. */
.sheet-grid {
  --row-background: var(--card);
  margin: 0;
  padding: 0;
  font-variant-numeric: tabular-nums;
}

/* A long sheet scrolls under its header. */
@media screen and (width > 44rem) {
  .sheet-grid { max-height: max(38rem, 100dvh - 10rem); scroll-padding: 4rem 0 0 16rem }
}

.sheet-grid :is(th, td) { padding: 0.35rem 0.6rem; vertical-align: middle }
.sheet-grid th { background: var(--card) }
.sheet-grid :is(th, td):first-child { padding-inline-start: 1.1rem }
.sheet-grid small { display: block; color: var(--muted-foreground); font-size: 0.78rem }

.sheet-grid .family-heading { box-shadow: inset 0 -3px var(--family) }
.family-heading > * { display: flex; align-items: center; justify-content: end; gap: 0.5rem; padding-block: 0.3rem }
.family-heading > * > :last-child { min-width: 0; text-align: start }
.family-heading b { display: block; overflow: hidden; color: var(--foreground); text-overflow: ellipsis }

.line-name { display: flex; align-items: center; gap: 0.5rem }
.line-name > svg { flex: none; color: var(--muted-foreground) }
.line-name > div { flex: 1; min-width: 0 }
.refund .line-name { padding-inline-start: 1rem }

.resolved { display: block; font-weight: 600 }
.refund .resolved { color: var(--success) }
.sheet-grid .resolved.nothing { color: var(--muted-foreground); font-weight: 400 }

.sheet-grid .totals td { background: var(--muted); padding-block: 0.45rem; height: auto }
.sheet-grid .totals:last-child td { font-weight: 700 }

.sheet-grid td.share { padding: 3px }
.share > .resolved { padding-inline: 0.5rem }

.cell {
  display: grid;
  gap: 0;
  padding: 0.2rem 0.5rem;
  border-radius: 8px;
  background: none;
  cursor: cell;
  transition: background-color 0.15s;
}
.cell:is(:hover, .current) { box-shadow: inset 0 0 0 1px var(--family) }
.cell:focus-within { box-shadow: inset 0 0 0 2px var(--family-ink) }
.cell:has([aria-invalid="true"]) { box-shadow: inset 0 0 0 2px var(--destructive) }
.cell[data-kind]:not([data-kind="usual"], [data-kind="exempt"]) { background: var(--family-wash) }
.cell[data-kind="exempt"] {
  background: repeating-linear-gradient(-45deg, var(--family-wash) 0 5px, transparent 5px 10px);
}

.sheet-grid .cell .inline-field {
  padding: 0;
  border: 0;
  outline: 0;
  background: none;
  box-shadow: none;
  color: var(--family-ink);
  font-size: 0.85rem;
  font-weight: 700;
  cursor: inherit;
}
.cell .inline-field::placeholder { font-weight: 400 }

/* A refund's cell is a button that looks like the others. */
button.cell {
  justify-content: stretch;
  width: 100%;
  height: auto;
  border: 0;
  outline: 0;
  color: inherit;
  font: inherit;
  text-align: inherit;
  cursor: pointer;
}

.sheet-grid .problem td { padding-block: 0.4rem; background: var(--destructive-soft); white-space: normal }
.problem p { position: sticky; left: 1.1rem; max-width: min(60rem, 85vw); color: var(--destructive); font-size: 0.88rem }
.left-out .line-name > svg { color: var(--destructive) }

.line-name .inline-field { margin-inline-start: -0.35rem; padding-block: 0; font-weight: 700 }
.line-name small { overflow: hidden; text-overflow: ellipsis; white-space: nowrap }
.sheet-grid td.line-amount { padding-inline-end: calc(0.25rem - 1px) }
.sheet-grid td.line-payer { padding-inline-start: calc(0.25rem - 1px) }
.line-payer select { padding-inline-end: 1.6rem }
.line-payer select:not(:hover, :focus) { background-image: none }
.sheet-grid td.line-menu { padding-inline: 0.25rem; text-align: center }
