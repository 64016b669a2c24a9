.weight-bar { display: grid; gap: 0.6rem }
.slices { display: flex; gap: 2px; height: 16px; border-radius: 8px; overflow: hidden }
.slices:empty { background: var(--well) }
.slices span { flex-basis: 0; min-width: 3px; background: var(--mark) }

dl {
  display: flex;
  flex-wrap: wrap;
  justify-content: space-between;
  gap: 0.5rem 1.25rem;
  margin: 0;
}

dl div { padding-inline-start: 0.55rem; border-inline-start: 4px solid var(--mark) }
dt { color: var(--muted-foreground); font-size: 0.8rem; font-weight: 400 }
dd { margin: 0; font-weight: 600; font-variant-numeric: tabular-nums; white-space: nowrap }

@media (width < 36rem) {
  dl { display: grid; grid-template-columns: repeat(auto-fill, minmax(6.4rem, 1fr)); gap: 0.5rem }
}
