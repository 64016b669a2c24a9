.stages {
  display: grid;
  grid-template-columns: repeat(5, minmax(14rem, 1fr));
  gap: 0.75rem;
  overflow-x: auto;
  padding-bottom: 0.5rem;
}

.stage {
  display: flex;
  flex-direction: column;
  gap: 0.6rem;
  min-height: 24rem;
  padding: 0.6rem;
  border-top: 4px solid var(--stage);
  border-radius: var(--radius);
  background: var(--well);
}

.stage > header {
  display: flex;
  align-items: center;
  gap: 0.45rem;
  padding: 0.1rem 0.25rem;
  color: var(--stage);
}

.stage h2 { flex: 1; margin: 0; color: var(--foreground); font-size: 1.15rem }
.stage > header .number { color: var(--muted-foreground); font-size: 0.85rem }

.lots {
  display: grid;
  grid-template-columns: minmax(0, 1fr);
  gap: 0.6rem;
  margin: 0;
  padding: 0;
  list-style: none;
  outline: none;
}

.hint {
  margin: 0;
  padding: 1.5rem 1rem;
  border: 1.5px dashed var(--input);
  border-radius: var(--radius);
  color: var(--muted-foreground);
  font-size: 0.9rem;
  text-align: center;
}
