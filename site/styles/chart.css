/* The key chart, on the screen and on paper. */
.chart { display: grid; grid-template-columns: minmax(0, 1fr); gap: 0.8rem }
.chart hgroup { margin: 0 }
.chart h2 { margin: 0; font: 700 1.5rem/1.25 var(--font-heading) }
.chart h3 { margin: 0 0 0.3rem; font-size: 1rem }
.chart-board { display: grid; gap: 0.5rem; container-type: inline-size }
.chart-tables { display: flex; flex-wrap: wrap; gap: 0.8rem 1.5rem; align-items: start }
.chart-tables section { flex: 1 1 auto; min-width: 0 }
.chart table { font-size: 0.8rem }
.chart tr, .chart th { --row-background: var(--sheet); background: var(--sheet) }
.chart td, .chart th { height: auto; padding: 0.2rem 0.5rem; white-space: normal }
.glyph { display: inline-block; width: 1.4em; font: 700 1.1rem/1.2 var(--font-keys) }
.letter-table .glyph { color: var(--new-ink) }
.displaced-table .glyph { color: var(--harm-ink) }
.exercise { display: grid; gap: 0.2rem }
.exercise p { margin: 0 }
.exercise-text { font: 1.1rem/1.5 var(--font-heading); white-space: pre-wrap; overflow-wrap: anywhere }

@media screen {
  /* The live keyboard is just above the chart, so the chart's own is only for paper. */
  .print-only, .chart-board { display: none }
}

@page { margin: 12mm }

@media print {
  .masthead, .steps, .workbench, .toasts { display: none }
  .app { display: block; padding: 0 }
  .chart { print-color-adjust: exact }
  .chart table { font-size: 0.7rem }
  .chart td, .chart th { padding: 0.08rem 0.35rem }
  .glyph { font-size: 0.95rem }
  .board { padding: 0; box-shadow: none; break-inside: avoid }
  .key { margin: 0.25cqw; border: 1px solid #666; box-shadow: none; transition: none }
  .color-key { font-size: 0.7rem }
  .exercise { break-inside: avoid }
}
