/* What gives way goes by ems, which grow with the browser's font size. The size of the text goes by
   pixels, so that asking for larger text never selects a smaller one. */
@media (max-height: 43.75em) {
  .panel { --gap: 11px; padding: 16px }
  .legend { display: none }
  .orchards button { height: 2.1rem }
  .at-dusk .chart { display: none }
}

/* A phone, held either way, has room for just a row of gauges. */
@media (max-height: 35em), (max-aspect-ratio: 1), (max-width: 560px) {
  .panel { --gap: 9.6px; padding: 12.8px 16px }
  .legend { display: none }
  .gauges { grid-template-columns: auto auto auto; gap: 12px }
  .gauges > div { grid-template: 1fr auto auto / 1fr; gap: 0 }
  .gauges dt { flex-wrap: wrap; gap: 0 0.3rem }
  #advice { min-height: 3.5em; padding-block: 4px }
  #forecast .plot { height: 3.2rem }
  .score { display: flex; flex-wrap: wrap; align-items: center; justify-content: space-between }
  .verdict { gap: 0 }

  /* The list is the first to give up room, down to a row and a half. */
  .orchards { flex: 0 1 auto; min-height: 4.8rem }
}

@media (max-height: 560px), (max-aspect-ratio: 1), (max-width: 560px) {
  h1 { font-size: 1.55rem }
  .place, #clock, .gauges dd { font-size: 1.2rem }
  .gauges dt { font-size: 0.78rem }
  #advice { font-size: 0.9rem }
  :is(#peaches, #blossoms-left) strong { font-size: 2.3rem }

  /* The look enlarges text for a touch screen, and the dusk has no room for that. */
  .at-dusk .panel, .orchards button, .modes button { font-size: 0.875rem }
}

@media (max-height: 43.75em) and (max-aspect-ratio: 1), (max-height: 23.75em) {
  .gauges + #forecast { display: none }
  .at-dusk .orchards button { height: 2.2rem }
}

/* A short screen's dusk says just how to hold, and a spring's has its night in place of that. */
@media (max-height: 43.75em) and (max-aspect-ratio: 1), (max-height: 35em) {
  .panel { --gap: 6px; padding-block: 10px }
  .at-dusk h1 { font-size: 1.2rem }
  .at-dusk #forecast figcaption { margin: 0 }
  .lead, .story, .gauges dt { line-height: 1.3 }
  .story { min-height: 2.6em }
  .lead span, .panel:has(.tonight) .lead { display: none }
}

@media (max-height: 35em) {
  .at-dusk #forecast { display: none }
}

/* The panel takes what it needs, up to a share of the window. In a tiny one, its buttons and the
   advice come before the orchard. */
@media (max-aspect-ratio: 1), (max-width: 560px) {
  .game { grid-template: "notices" auto "stage" minmax(0, 1fr) "panel" max-content / minmax(0, 1fr) }
  .panel { max-height: min(max(9rem, var(--share, 75dvh)), 100dvh); border-right: none; border-top: 1px solid var(--line) }
  .at-ripening, .at-morning { --share: 56dvh }
  .orchards button { height: 2.4rem; padding-inline: 0.55rem; gap: 0.2rem }
  .report { padding-inline: 0.6rem }
  .at-dusk .chart { display: none }
}

/* The longest advice has its three lines kept for it, or each message would resize the orchard. */
@media (max-width: 17em) {
  #advice { min-height: 4.5em }
}

/* Five orchards in two columns leave one place free, and the panel has no other room. */
@media (max-aspect-ratio: 1) and (min-width: 22em), (22em <= width <= 560px) {
  .orchards { grid-template-columns: 1fr 1fr }
  .choices { display: grid }
  .choices > * { grid-area: 1 / 1 }
  .modes { place-self: end; width: calc(50% - 0.175rem) }
  .modes button { padding-inline: 0; font-size: 0.78rem }
}

/* In a short window, the headings and the chart give up room, so that the maps needn't shrink much. */
@media (max-height: 720px), (max-width: 680px) {
  .maps h2 { margin: 0; font-size: 1.15rem }
  .map { width: min(100%, max(19rem, 100dvh - 19rem)) }
  #diary .plot { height: 6.5rem }
}

/* The chart goes between the maps, so that it's next to whichever one is tapped. */
@media (max-width: 680px) {
  .report [role="tabpanel"] { display: grid; grid-template-columns: minmax(0, 1fr) }
  .maps { display: contents }
  #cold-map { order: 1; margin-top: 0.8rem }
  #tree-story { flex: 1 }
  .key { flex-basis: 100% }
  #shown-night { flex: auto }
  .map { width: min(100%, 26rem) }
  .report:has(#shown-night) .map { max-width: max(19rem, 100dvh - 26rem) }
  .best { flex-direction: column-reverse; align-items: end; gap: 0; line-height: 1.2 }
}

/* The table's own column widths add up to more than a phone has, so these go by what's in them. */
@media (max-width: 840px) {
  .ledger table { width: 100%; min-width: 0; table-layout: auto }
  .ledger :is(col, th) { width: auto !important }
  .ledger :is(th, td) { padding-inline: 0 0.5rem }
}
