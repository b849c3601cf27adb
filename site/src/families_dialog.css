ul { display: grid; gap: 0.35rem; margin: 1rem 0; padding: 0; outline: 0; list-style: none }
ul:empty { margin-bottom: 0 }

li {
  display: grid;
  grid-template-columns: auto minmax(0, 1fr) 3rem 2rem auto;
  align-items: center;
  gap: 0.5rem;
  margin: 0;
}

li .family-name, li .family-children { padding-block: 0.35rem; border-color: var(--border) }
li .family-name { font-weight: 600 }
li .family-children { text-align: center }

form { display: grid; grid-template-columns: minmax(0, 1fr) 4.5rem auto; align-items: end; gap: 0.5rem }
form :global(input) { width: 100%; min-width: 0 }
form > * { align-self: end; margin: 0 }
footer { display: flex; justify-content: end; margin-top: 1.25rem }
