.trail { break-inside: avoid }
.trail p { margin: 0 0 0.75rem }
.scroller { overflow-x: auto }
svg { display: block; width: 100%; min-width: 46rem; height: auto }

.stage-name {
  fill: var(--stage);
  font-size: 13px;
  font-weight: 700;
  letter-spacing: 0.08em;
  text-transform: uppercase;
}

.ribbon { fill: var(--mark); stroke: var(--mark); stroke-width: 0.5; opacity: 0.24 }
.ribbon:hover { opacity: 0.45 }

rect { fill: var(--mark) }
.waiting rect { fill-opacity: 0.2; stroke: var(--mark) }
.stop text { fill: var(--foreground); font-size: 14px; pointer-events: none }
.stop .name { font-weight: 700 }
.sold .amount { fill: var(--primary-text); font-size: 16px; font-weight: 700 }

@media print {
  svg { min-width: 0 }
}
