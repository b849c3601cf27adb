.bunting {
  display: flex;
  justify-content: center;
  height: 3.25rem;
  overflow: hidden;
}

/* Eight flags make one swag, which dips in the middle. */
.bunting i {
  flex: none;
  width: 3.25rem;
  height: 1.9rem;
  background: var(--family);
  clip-path: polygon(0 0, 100% 0, 100% 6%, 82% 6%, 50% 100%, 18% 6%, 0 6%);
  transform: translateY(var(--drop)) skewY(var(--slope));
}
.bunting i:nth-child(8n + 1) { --drop: 3.5px; --slope: 7.7deg }
.bunting i:nth-child(8n + 2) { --drop: 9.5px; --slope: 5.5deg }
.bunting i:nth-child(8n + 3) { --drop: 13.5px; --slope: 3.3deg }
.bunting i:nth-child(8n + 4) { --drop: 15.5px; --slope: 1.1deg }
.bunting i:nth-child(8n + 5) { --drop: 15.5px; --slope: -1.1deg }
.bunting i:nth-child(8n + 6) { --drop: 13.5px; --slope: -3.3deg }
.bunting i:nth-child(8n + 7) { --drop: 9.5px; --slope: -5.5deg }
.bunting i:nth-child(8n) { --drop: 3.5px; --slope: -7.7deg }

header {
  display: flex;
  flex-wrap: wrap;
  align-items: end;
  gap: 0.5rem 1.5rem;
}

.heading { flex: 1 1 20rem; min-width: 0 }

h1 {
  color: var(--primary-text);
  font: 700 0.75rem var(--font-sans);
  letter-spacing: 0.1em;
  text-transform: uppercase;
}

.heading .party-title {
  margin-inline-start: -0.35rem;
  font: 700 clamp(1.6rem, 4vw, 2.3rem) / 1.2 var(--font-heading);
}

.tools { --gap: 0.25rem }
.example { display: flex; align-items: center; gap: 0.6rem; margin: 0 0.35rem 0 0; color: var(--muted-foreground) }

@media (width < 30rem) {
  .tools { flex: 1 }
  .example { flex-basis: 100%; justify-content: space-between; order: 1; margin: 0.25rem 0 0 }
}

@media print {
  .tools { display: none }
}
