/* A season's totals can have ten digits. */
.stats { grid-template-columns: repeat(auto-fit, minmax(9.5rem, 1fr)) }
.stats dd { font-size: clamp(1.25rem, 2.6vw, 2rem) }

/* Nine columns only fit on paper in smaller type. */
@media print {
  .stats { grid-template-columns: repeat(4, 1fr) }
  .card { padding: 0; border: 0 }
  .card :global(:is(th, td)) { font-size: 0.72rem }
}
