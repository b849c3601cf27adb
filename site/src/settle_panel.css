.settle { position: relative; display: grid; gap: 0.75rem; padding: 1.25rem }
.settle > * { margin: 0 }
header { display: flex; flex-wrap: wrap; align-items: baseline; justify-content: space-between }
h2 { margin: 0 }
.lead, .total { color: var(--muted-foreground) }

ul { display: grid; gap: 0.5rem; padding: 0; list-style: none }

/* A ticked row keeps the room for its menu, so that ticking it moves nothing. */
li { display: grid; grid-template-columns: minmax(0, 1fr) 2rem; align-items: center; column-gap: 0.25rem; margin: 0 }

label {
  display: flex;
  flex-wrap: wrap;
  align-items: center;
  gap: 0.2rem 0.7rem;
  width: 100%;
  padding: 0.7rem 0.8rem;
  border: 1px solid var(--border);
  border-radius: 12px;
  cursor: pointer;
  transition: background-color 0.2s;
}
label:hover { background: var(--muted) }
label.paid { border-color: transparent; background: var(--success-soft) }
label input { flex: none; margin: 0 }

.who { display: flex; flex: 1 5rem; flex-wrap: wrap; align-items: center; gap: 0.2rem 0.45rem; min-width: 0 }
.named { display: inline-flex; align-items: center; gap: 0.35rem; font-weight: 600; overflow-wrap: anywhere }
.named :global(.family-badge > span) { width: 1.6rem; height: 1.6rem; font-size: 0.65rem }
.sum { margin-inline-start: auto; font-size: 1.1rem; font-variant-numeric: tabular-nums; white-space: nowrap }
.paid .sum { color: var(--success); text-decoration: line-through }

.confetti { position: absolute; inset: 0; overflow: hidden; pointer-events: none }
.confetti i { position: absolute; top: -1rem; width: 0.5rem; height: 0.8rem; background: var(--family) }

@media (prefers-reduced-motion: no-preference) {
  .confetti i { animation: fall 1.8s ease-in }
}

@keyframes fall {
  to { top: 100%; opacity: 0.2; transform: rotate3d(1, 0.6, 1, 900deg) }
}

@media (width < 30rem) {
  .named :global(.family-badge) { display: none }
}

@media print {
  .settle :global(button) { display: none }
}
