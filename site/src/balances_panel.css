.balances { padding: 1.25rem; container-type: inline-size }

.layout {
  display: grid;
  grid-template-columns: minmax(0, 5fr) minmax(0, 7fr);
  align-items: start;
  gap: 1.25rem;
  margin-top: 1rem;
}

@container (width < 36rem) {
  .layout { grid-template-columns: minmax(0, 1fr) }
}

.family-tabs { display: grid; gap: 0.25rem; margin: 0; border: 0; box-shadow: none }

.family-tabs :global([role="tab"]) {
  display: flex;
  gap: 0.65rem;
  width: 100%;
  min-width: 0;
  height: auto;
  margin: 0;
  padding: 0.65rem;
  border: 0;
  border-radius: var(--radius);
  box-shadow: none;
  color: var(--foreground);
  text-align: start;
  white-space: normal;
}

.family-tabs :global([aria-selected="true"]) { background: var(--secondary) }

.standing { display: grid; flex: 1; gap: 0.35rem; min-width: 0; font-weight: 400 }
.words { display: flex; flex-wrap: wrap; justify-content: space-between; gap: 0 0.5rem; overflow-wrap: anywhere }
.words > span { font-size: 0.87rem }

/* A debt grows left from the middle, and a credit grows right. */
.track { position: relative; height: 0.4rem; border-radius: 1rem; background: var(--border) }
.track i { position: absolute; inset: 0 auto 0 50%; border-radius: 0 1rem 1rem 0; background: var(--family); transition: width 0.3s }
.track i.owes { inset: 0 50% 0 auto; border-radius: 1rem 0 0 1rem }
.track::after { content: ""; position: absolute; inset: -3px auto -3px 50%; border-left: 1px solid var(--input) }

.statement-panel { margin: 0; padding: 0 }

/* The statement is drawn as a till receipt, with a torn lower edge. */
.statement {
  padding: 1rem 1.1rem 1.6rem;
  border-top: 4px solid var(--family);
  border-radius: 4px 4px 0 0;
  background: var(--paper);
  font-size: 0.92rem;
  font-variant-numeric: tabular-nums;
  overflow-wrap: anywhere;
  mask: conic-gradient(from -45deg at bottom, #0000, #000 1deg 89deg, #0000 90deg) 50% / 14px 100%;
}

h3 { font: 700 1.15rem var(--font-heading); text-align: center }
h4, li { display: flex; justify-content: space-between; gap: 1rem }
h4 { margin: 0.7rem 0 0.3rem; padding-top: 0.7rem; border-top: 1px dashed var(--input); font-size: inherit; font-weight: 700 }
ul { margin: 0; padding: 0; list-style: none }
li { margin: 0; padding: 0.15rem 0 0.15rem 0.6rem; line-height: 1.3 }
small { display: block; color: var(--muted-foreground) }
.cents, h4 > :last-child { flex: none }

.verdict {
  margin-top: 0.8rem;
  padding-top: 0.8rem;
  border-top: 3px double var(--input);
  font: 700 1.1rem var(--font-heading);
  text-align: center;
}
