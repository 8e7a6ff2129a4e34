/* The morning's report, which lies over the orchard. A tree's chart is in charts.css. */

.report {
  grid-area: stage;
  z-index: 1;
  min-height: 0;
  padding: 0.6rem 1.4rem 1rem;
  overflow-y: auto;
  background: linear-gradient(var(--dawn), #2b2145 65%, #4a2c45);
  animation: appear 0.8s;
}

@keyframes appear { from { opacity: 0 } }

/* Under "The orchard", only the row of tabs has a background. */
.report.clear { background: linear-gradient(var(--dawn) 3.3rem, transparent 3.3rem) }
.report > header { display: flex; flex-wrap: wrap; align-items: center; gap: 0.4rem 1rem }
.report [role="tablist"] { flex: 1 0 auto; border: none; box-shadow: none }
.report [role="tabpanel"] { max-width: 70rem; margin: 0.8rem auto 0 }
.report h2 { font: 500 1.35rem var(--font-heading) }
.report p, .report figure { margin: 0 }
.report figcaption { color: var(--ink) }
.report figcaption p { color: var(--dim); font-size: 0.9rem }

.maps { display: grid; grid-template-columns: 1fr 1fr; gap: 1.2rem; text-align: center }
.maps figure { display: grid; grid-template-rows: 1fr auto; justify-items: center; gap: 0.4rem }
.map { position: relative; width: var(--map-width); aspect-ratio: 1 }
.map > * { position: absolute; inset: 0; width: 100%; height: 100% }
.map canvas { border-radius: 50% }
.map svg { overflow: visible }
.map .fan { fill: var(--dim) }

/* A map is measured in cells, so here a pixel is a whole cell. */
.tree { cursor: pointer; text-anchor: middle }
.tree rect { fill: transparent }
.tree.chosen rect { fill: #ffffff21; stroke: #fff; stroke-width: 0.08 }
.tree .full-crop { fill: none; stroke: #ffb06666; stroke-width: 0.05 }
.tree .peach { fill: #ff9d5c }
.tree .flower { fill: #f27fae }
.tree .count { fill: var(--ink); font-size: 0.7px }
.tree .temperature { fill: #0a1030; font-size: 0.68px; font-weight: 600 }
.tree .time { fill: #c6cdea; font-size: 0.6px }

/* The table scrolls by itself, in what the tabs and its one sentence leave of the window. */
.ledger { display: grid; gap: 0.6rem; max-width: 38rem; margin-inline: auto }
.ledger > p { color: var(--dim) }
.ledger > div { max-height: calc(100dvh - 8.5rem); border-radius: var(--radius) }
.ledger :is(th, td) { padding-inline-end: 1rem; background: var(--dawn) }

@media (forced-colors: active) {
  .report:not(.clear), .report.clear > header { background: Canvas }
  .map { forced-color-adjust: none; --ink: #fff; --dim: #fff; border-radius: var(--radius); background: var(--night) }
}
