.stages {
  display: grid;
  grid-template-columns: repeat(5, minmax(13.5rem, 1fr));
  gap: 0.75rem;
  overflow-x: auto;
  padding-bottom: 0.5rem;
}

.stage {
  display: flex;
  flex-direction: column;
  gap: 0.6rem;
  min-height: 24rem;
  padding: 0.6rem;
  border-top: 4px solid var(--stage);
  border-radius: var(--radius);
  background: var(--well);
}

.stage > header {
  display: flex;
  align-items: center;
  gap: 0.45rem;
  padding: 0.1rem 0.25rem;
  color: var(--stage);
}

.stage h2 { flex: 1; margin: 0; color: var(--foreground); font-size: 1.15rem }
.stage > header .number { color: var(--muted-foreground); font-size: 0.85rem }

.lots {
  display: grid;
  grid-template-columns: minmax(0, 1fr);
  gap: 0.6rem;
  margin: 0;
  padding: 0;
  list-style: none;
  outline: none;
}

.hint {
  margin: 0;
  padding: 1.5rem 1rem;
  border: 1.5px dashed var(--input);
  border-radius: var(--radius);
  color: var(--muted-foreground);
  font-size: 0.9rem;
  text-align: center;
}

.dragging, .dragging :global(*) { cursor: grabbing !important }
.stage.next { outline: 2px dashed var(--stage); outline-offset: -2px }

.stage.target {
  outline-style: solid;
  background: color-mix(in oklab, var(--stage) 16%, var(--well));
}

.carried {
  position: fixed;
  z-index: 50;
  display: grid;
  gap: 0.4rem;
  width: 13rem;
  padding: 0.65rem 0.75rem;
  border-radius: var(--radius);
  background: var(--popover);
  box-shadow: 0 12px 32px rgb(0 0 0 / 30%);
  translate: -50% calc(-100% - 10px);
  rotate: -2deg;
  pointer-events: none;
}

.carried small { color: var(--primary-text); font-weight: 600 }
.carried.refused small { color: var(--destructive) }
