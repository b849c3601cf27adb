@import "stet/look";
@import "./styles/grid.css";
@import "./styles/cards.css";
@import "./styles/paper.css";

@palette { color: #c2366b; gray: warm }

:root {
  --radius: 10px;
  --font-size: 15px;
  --font-heading: "Iowan Old Style", "Palatino Linotype", Palatino, Georgia, serif;
  --paper: light-dark(#fdf7ee, #171412);
  background: var(--paper);
  /* This keeps a cell that gets the focus from hiding behind the bar under the grid. */
  scroll-padding-bottom: 8rem;
}

body { background: var(--paper) }

main {
  display: grid;
  grid-template-columns: minmax(0, 1fr);
  gap: 1.25rem;
  max-width: 84rem;
  margin-inline: auto;
  padding: 0.5rem clamp(0.75rem, 3vw, 2rem) 4rem;
}

h2 { font: 700 1.35rem var(--font-heading) }

.panel {
  border: 1px solid var(--border);
  border-radius: 16px;
  background: var(--card);
  box-shadow: 0 1px 2px #5a3a1a0d, 0 8px 24px -12px #5a3a1a26;
}

.results {
  display: grid;
  grid-template-columns: minmax(0, 3fr) minmax(0, 5fr);
  align-items: start;
  gap: 1.25rem;
}

@media (width < 56rem) {
  .results { grid-template-columns: minmax(0, 1fr) }
}

/* Each family's color, a wash of it to go behind text, and an ink that can be read on that. */
[data-color] {
  --family-wash: color-mix(in oklab, var(--family) 17%, var(--card));
  --family-ink: color-mix(in oklab, var(--family) 48%, var(--foreground));
}
[data-color="1"] { --family: #f0647c }
[data-color="2"] { --family: #f2a922 }
[data-color="3"] { --family: #1fb3a3 }
[data-color="4"] { --family: #8b72ee }
[data-color="5"] { --family: #3d9df0 }
[data-color="6"] { --family: #f47d3d }
[data-color="7"] { --family: #7cb83c }
[data-color="8"] { --family: #d966c9 }

.family-badge { display: inline-flex; flex: none }
.family-badge > span {
  background: var(--family-wash);
  color: var(--family-ink);
  box-shadow: inset 0 0 0 2px var(--family);
  font-weight: 700;
}

.spare-cent {
  display: inline-block;
  width: 0.45rem;
  height: 0.45rem;
  margin-inline-end: 0.35rem;
  border-radius: 50%;
  background: #c8793a;
  box-shadow: 0 0 0 2px #c8793a40;
  vertical-align: 0.1em;
}

/* This keeps notices clear of the bar under the grid. */
.toasts { --toasts-inset: auto 1rem 7rem auto }

.form-dialog { width: 30rem }
/* A receipt's amount comes after its name, and mustn't be cut off. */
.form-dialog select { height: auto; white-space: normal }
.form-dialog .goods { max-height: 14rem; overflow-y: auto }

/* A field that reads as plain text until it's pointed at. */
.inline-field {
  width: 100%;
  min-width: 0;
  height: auto;
  min-height: 0;
  padding: 0.1rem 0.35rem;
  border: 1px solid transparent;
  border-radius: 6px;
  background-color: transparent;
  box-shadow: none;
  font: inherit;
  text-align: inherit;
  text-overflow: ellipsis;
}
.inline-field:hover { border-color: var(--input) }
.inline-field:focus { background-color: var(--card) }
