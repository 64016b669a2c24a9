.statement-page {
  display: grid;
  grid-template-columns: minmax(0, 1fr);
  align-content: start;
  gap: 0.75rem;
  width: 100%;
  max-width: 68rem;
  margin: 0 auto;
  padding: 1rem 1rem 3rem;
}

.statement {
  display: grid;
  grid-template-columns: minmax(0, 1fr);
  gap: 1.75rem;
  padding: clamp(1rem, 4vw, 2.5rem);
}

header {
  display: grid;
  gap: 1rem;
  padding-bottom: 1rem;
  border-bottom: 3px double var(--input);
}

h1 { font-size: 2.2rem; overflow-wrap: anywhere }
p { margin: 0 }
.standing { display: flex; flex-wrap: wrap; gap: 0.75rem 3rem }
.standing span, .standing small { display: block; color: var(--muted-foreground) }
.standing strong { font-family: var(--font-heading); font-size: 1.9rem; line-height: 1.15 }
.owed strong { color: var(--primary-text) }
.ahead strong { color: var(--warning) }

.outcome { display: grid; gap: 0.75rem }
.statement :global(h2) { margin: 0 0 0.4rem; font-size: 1.3rem; break-after: avoid }
footer { color: var(--muted-foreground); font-size: 0.85rem }

@media print {
  .controls { display: none }
  .statement-page, .statement { padding: 0; border: 0 }
  .statement-page { display: block }
  .statement + .statement { break-before: page }
}
