.bar {
  display: flex;
  flex-wrap: wrap;
  align-items: center;
  gap: 0.4rem 1rem;
  min-height: 3.75rem;
  padding: 0.5rem 1.1rem;
  background: var(--card);
  font-size: 0.9rem;
}

.legend span { color: var(--muted-foreground) }
.legend kbd { color: var(--foreground); font-weight: 700 }
.legend .end { margin-inline-start: auto }

.current { position: sticky; bottom: 0; z-index: 5; box-shadow: 0 -1px var(--border), 0 -10px 16px -14px #0006 }
.current p { display: grid; margin: 0; flex: 1; min-width: 0; line-height: 1.3; overflow-wrap: anywhere }
.reading { color: var(--muted-foreground) }

@media (width < 46rem) {
  .bar { column-gap: 0.6rem; padding-inline: 0.75rem }
  .legend .end { margin-inline-start: 0 }
  .segmented { order: 1; width: 100% }
  .segmented button { flex: 1; padding-inline: 0.25rem }
}

@media print {
  .bar { display: none }
}
