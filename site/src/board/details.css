.details { width: min(35rem, 100vw); max-width: none }
.panel { display: grid; grid-template-columns: minmax(0, 1fr); gap: 1rem }
header { display: flex; align-items: start; justify-content: space-between; gap: 1rem }
h2 { font-size: 1.6rem }
h3, p { margin: 0 }

.history { margin: 0; padding: 0; list-style: none }

.history li {
  position: relative;
  margin: 0 0 0 0.3rem;
  padding: 0 0 0.8rem 1.1rem;
  border-inline-start: 2px solid var(--border);
  overflow-wrap: anywhere;
}

.history li:last-child { border-color: transparent }

.history li::before {
  content: "";
  position: absolute;
  inset-inline-start: -6px;
  top: 6px;
  width: 10px;
  height: 10px;
  border-radius: 50%;
  background: var(--stage);
}

.history small { color: var(--muted-foreground) }
.history .muted, .given { font-size: 0.88rem }
.given { color: var(--warning) }
