.lot {
  position: relative;
  display: grid;
  grid-template-columns: minmax(0, 1fr);
  margin: 0;
  padding: 0.6rem 0.75rem 0.7rem;
  border: 1px solid var(--border);
  border-radius: var(--radius);
  background: var(--card);
  box-shadow: 0 1px 2px rgb(51 35 26 / 8%);
  transition: opacity 0.2s;
}

.lot.aside { opacity: 0.4 }
.lot.held { border-color: var(--warning-mark) }

header { display: flex; align-items: center; gap: 0.5rem; min-height: 1.75rem }
h3 { margin: 0; font-family: var(--font-sans); font-size: 0.9rem; white-space: nowrap }
p { margin: 0 }
.figure strong { font-family: var(--font-heading); font-size: 1.5rem; line-height: 1.25 }
.detail { color: var(--muted-foreground); font-size: 0.82rem; overflow-wrap: anywhere }
.lot :global(.share-bar) { margin-block: 0.55rem 0.45rem }

.owners { margin: 0; padding: 0; font-size: 0.85rem; list-style: none }
.owners li { display: flex; justify-content: space-between; gap: 0.5rem; margin: 0 }
.owners :global(.farm-name) { overflow: hidden; text-overflow: ellipsis; white-space: nowrap }
.owners .number, .owners .more { color: var(--muted-foreground) }
.owners .followed, .owners .followed .number { color: var(--foreground); font-weight: 700 }

header .more { margin-inline: auto -0.4rem }

.hold {
  margin-top: 0.55rem;
  padding: 0.45rem 0.6rem;
  border-radius: 6px;
  background: var(--warning-soft);
  color: var(--warning);
  font-size: 0.82rem;
}

.next { justify-content: space-between; width: 100%; margin-top: 0.55rem }

.lot.movable { cursor: grab; user-select: none; -webkit-touch-callout: none }
.lot.movable:hover { box-shadow: 0 3px 10px rgb(51 35 26 / 16%) }
.lot.lifted { opacity: 0.35 }
.lot.partner { outline: 2px dashed var(--input); outline-offset: -1px }
.lot.target { outline: 3px solid var(--ring); background: var(--selected) }

@media (prefers-reduced-motion: no-preference) {
  .lot { animation: arrive 0.3s ease-out }
}

@keyframes arrive {
  from { opacity: 0; scale: 0.94 }
}

h3 button {
  color: inherit;
  font: inherit;
  text-decoration: underline dotted var(--input);
  text-underline-offset: 3px;
}
