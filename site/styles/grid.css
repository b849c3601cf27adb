/* Restyles extra/data_table as the cost sheet. Its cells come from several files. */
.sheet-grid {
  --row-background: var(--card);
  margin: 0;
  padding: 0;
  font-variant-numeric: tabular-nums;
}

.sheet-grid :is(th, td) { padding: 0.35rem 0.6rem; vertical-align: middle }
.sheet-grid th { background: var(--card) }
.sheet-grid :is(th, td):first-child { padding-inline-start: 1.1rem }
.sheet-grid small { display: block; color: var(--muted-foreground); font-size: 0.78rem }

.sheet-grid .family-heading { box-shadow: inset 0 -3px var(--family) }
.family-heading > * { display: flex; align-items: center; justify-content: end; gap: 0.5rem; padding-block: 0.3rem }
.family-heading b { color: var(--foreground) }

.line-name { display: flex; align-items: center; gap: 0.5rem }
.line-name > svg { flex: none; color: var(--muted-foreground) }
.line-name > div { flex: 1; min-width: 0 }
.refund .line-name { padding-inline-start: 1rem }

.resolved { display: block; font-weight: 600 }
.refund .resolved { color: var(--success) }
.sheet-grid .resolved.nothing { color: var(--muted-foreground); font-weight: 400 }

.sheet-grid .totals td { background: var(--muted); padding-block: 0.45rem; height: auto }
.sheet-grid .totals:last-child td { font-weight: 700 }
