.coin-switch { display: flex; align-items: center; gap: 0.5rem; width: fit-content; margin: 0 0 0.25rem auto; padding-block: 0.25rem }
/* When it gets the focus, it has to clear the estate's bar. */
.coin-switch input { scroll-margin-top: 7.5rem }

.cards {
  display: grid;
  grid-template-columns: repeat(4, minmax(0, 1fr));
  gap: 0.75rem;
}

/* The cards share their rows, so that all four floors are at one height. */
.rule-card {
  display: grid;
  grid-row: span 4;
  grid-template-rows: subgrid;
  grid-template-columns: minmax(0, 1fr);
  gap: 0.5rem;
  padding: 0.9rem 1rem;
  border-radius: 0.9rem;
  background: linear-gradient(#1b2c4d, var(--night));
  color: #f3eddf;
  print-color-adjust: exact;
}

.rule-talmud { box-shadow: inset 0 0 0 2px var(--gold) }
.rule-talmud h2 { color: #f0cf8a }

h2 { font-size: 1.3rem }
hgroup p, .reading { margin: 0; color: #b4c0d6; font-size: 0.85rem }
.reading { min-height: 3.6em; padding-top: 0.5rem; border-top: 1px solid #ffffff22 }
.reading :global(.exact) { color: #fff; font-weight: 600 }

svg { width: 100%; max-height: 17rem }
.shelf { stroke: #ffffff26 }
.tube { stroke: #44577c; stroke-width: 2.5; stroke-linecap: round }
svg:not(.dry) .wet { stroke: #bfe3f7 }
.hollow { fill: #22365b }
.water { fill: var(--who) }
.glass { fill: none; stroke: #d7e4f7; stroke-width: 1.25; stroke-linejoin: round }
.waterline { stroke: #fff; stroke-dasharray: 2 4; stroke-linecap: round }
.dry .waterline { visibility: hidden }
circle { fill: var(--who) }
text { fill: var(--night); font: 700 11px var(--font-sans); text-anchor: middle }

dl { display: grid; align-content: start; gap: 0.15rem; margin: 0 }
dl div { display: flex; flex-wrap: wrap; align-items: baseline; column-gap: 0.5rem }
dt { color: inherit; font-size: 0.9rem; font-weight: 400 }
dd { margin: 0 0 0 auto; font: 600 1.2rem/1.35 var(--font-heading); text-align: end }
dd :global(.exact) { white-space: normal }

/* The coins keep to one column, and an exact award with no room beside them goes below. */
.coins { display: flex; flex-flow: row-reverse wrap; align-items: baseline; column-gap: 0.5rem }
.coins small { color: #b4c0d6; font: 400 0.85rem var(--font-sans) }

@media (width < 48rem) {
  .cards { grid-template-columns: repeat(2, minmax(0, 1fr)); gap: 0.5rem }
}

@media (width < 34rem), (48rem <= width < 64rem) {
  .rule-card { padding: 0.7rem }
  h2 { font-size: 1.1rem }
  hgroup p, .reading, dt { font-size: 0.78rem }
  dd { font-size: 1rem }
}
