h3 { margin: 0 0 0.25rem; font: 700 1.05rem var(--font-heading) }
ol { margin: 0; padding: 0; list-style: none }

li { display: flex; align-items: center; gap: 0.5rem; margin: 0; padding-block: 0.25rem }
li + li { border-top: 1px solid var(--border) }
span { flex: 1; min-width: 0; overflow-wrap: anywhere }
button { flex: none }

@media print {
  button { display: none }
}
