header { display: flex; flex-wrap: wrap; align-items: center; gap: 0.4rem; padding: 0.9rem 1.1rem 0.4rem }
header h2 { margin: 0; margin-inline-end: auto }

.empty { margin: 0.7rem 1.1rem 1.1rem }

@media (width < 40rem) {
  header { padding: 0.75rem }
  header h2 { flex-basis: 100% }
  header button { flex: 1 0 auto }
  header button :global(svg) { display: none }
}

@media print {
  button { display: none }
}
