.board {
  display: flex;
  flex-direction: column;
  gap: 1rem;
  max-width: 110rem;
  width: 100%;
  margin: 0 auto;
  padding: 1.25rem 1.5rem 2rem;
}

.summary { display: grid; grid-template-columns: 2fr 3fr; align-items: center; gap: 1rem 2.5rem }
.summary h1 { font-size: 1.7rem; line-height: 1.2; overflow-wrap: anywhere }
.summary p { margin: 0.3rem 0 0; color: var(--muted-foreground) }
.summary strong { color: var(--foreground) }

.toolbar { display: flex; flex-wrap: wrap; align-items: center; gap: 0.5rem 0.75rem }
.toolbar p { flex: 1 1 18rem; margin: 0; color: var(--muted-foreground) }
.toolbar select { width: auto; max-width: 14rem }

@media (width < 56rem) {
  .board { padding: 1rem }
  .toolbar { justify-content: space-between }
  .summary { grid-template-columns: 1fr }
  .summary h1 { font-size: 1.4rem }
}

.example {
  display: flex;
  align-items: center;
  justify-content: space-between;
  gap: 1rem;
  margin: 0;
  padding: 0.4rem 0.4rem 0.4rem 0.9rem;
  border-radius: var(--radius);
  background: var(--selected);
  font-size: 0.9rem;
}

.example button { flex: none }

@media (width < 36rem) {
  .example { flex-wrap: wrap; gap: 0.4rem; padding: 0.6rem 0.9rem }
}
