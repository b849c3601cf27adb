header { display: flex; flex-wrap: wrap; align-items: center; gap: 0.4rem; padding: 0.9rem 1.1rem 0.4rem }
header h2 { margin: 0; margin-inline-end: auto }

.empty { margin: 0.7rem 1.1rem 1.1rem }
.no-receipts { margin: 0; padding: 1.75rem 1.1rem; color: var(--muted-foreground); text-align: center }

@media (width < 40rem) {
  header h2 { flex-basis: 100% }
}

@media print {
  button { display: none }
}
