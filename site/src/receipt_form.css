.receipt-form {
  display: flex;
  flex-flow: row wrap;
  align-items: end;
  gap: 0.6rem;
  max-width: none;
  padding: 0.9rem 1.1rem 1.1rem;
  border-top: 1px solid var(--border);
}

.receipt-form :global(label) { flex: 1 1 7rem; min-width: 0; margin: 0 }
.receipt-form :global(.draft-name) { flex: 3 1 14rem }
.receipt-form :global(:is(input, select)) { width: 100%; min-width: 0 }
.receipt-form > button { align-self: end; margin: 0 }
p { flex-basis: 100%; margin: 0 }

@media print {
  .receipt-form { display: none }
}
