.sheet-page {
  display: grid;
  grid-template-columns: minmax(0, 1fr);
  align-content: start;
  gap: 0.75rem;
  width: 100%;
  max-width: 56rem;
  margin: 0 auto;
  padding: 1rem 1rem 3rem;
}

.payday { padding: clamp(1rem, 4vw, 2.5rem) }

header {
  display: flex;
  flex-wrap: wrap;
  align-items: end;
  justify-content: space-between;
  gap: 0.75rem 2rem;
  padding-bottom: 1rem;
  border-bottom: 3px double var(--input);
}

h1 { font-size: 2.2rem }
p { margin: 0 }
.day, .total { font-family: var(--font-heading); font-size: 1.3rem }
.total { padding-top: 1rem; border-top: 3px double var(--input); break-before: avoid }
.signature { min-width: 14rem; height: 2.75rem }
.parts { margin: 0; padding: 0; list-style: none; font-size: 0.85rem; color: var(--muted-foreground) }
.parts li::before { content: "+ " }
.parts li:first-child::before { content: "= " }
.parts :global(strong) { font-weight: normal }
.voids { display: grid; justify-items: end }

@media print {
  .controls, .payday :global(tr > :last-child) { display: none }
  .signature { min-width: 17rem }
  .sheet-page, .payday { display: block; max-width: none; padding: 0; border: 0 }
}
