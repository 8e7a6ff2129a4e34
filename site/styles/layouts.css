/* All that depends on the window's size.

   As the window shrinks, the panel goes down five steps: roomy, snug, compact, cramped and bare.
   Each step keeps what the ones before it did. Apart from that, the panel is either beside the
   orchard or stacked below it, and a stacked one is always at least compact.

   What gives way goes by ems, which grow with the browser's font size. The comments give them in
   pixels, at the usual 16 to the em. The size of the text goes by pixels, so that asking for larger
   text never selects a smaller one. */

/* Roomy: a window over 700 px high shows everything. These are the sizes that other layouts change. */
:root {
  /* The panel's spacing is in pixels, so that larger text gets all the room that there is. */
  --panel-gap: 16px;
  --panel-padding-block: 22px;
  --panel-padding-inline: 22px;

  --title-size: 2rem;
  --place-size: 1.5rem;
  --clock-size: 1.35rem;
  --gauge-name-size: 0.95rem;
  --gauge-number-size: 1.5rem;
  --advice-size: 1rem;
  --score-size: 3.4rem;
  --story-line-height: 1.5;

  --orchard-button-height: 2.5rem;
  --forecast-height: clamp(3.5rem, 11dvh, 6rem);
  --advice-height: 4.4em;

  /* A map takes the height that the tabs, its heading and the diary leave, down to a size that can
     still be read. */
  --map-width: min(100%, max(22rem, 100dvh - 22.5rem));
  --diary-height: 9rem;
}

/* Snug: 700 px high or less, as a small laptop is, or stacked. The key to the blossoms' colors and
   the dusk's chart go. */
@media (max-height: 43.75em), (max-aspect-ratio: 1), (max-width: 560px) {
  :root {
    --panel-gap: 11px;
    --panel-padding-block: 16px;
    --panel-padding-inline: 16px;
    --orchard-button-height: 2.1rem;
  }

  .legend, .at-dusk .chart { display: none }
}

/* Compact: 560 px high or less, or stacked, which takes in a phone held either way. The gauges and
   the score are each a row, and the list of orchards may scroll. */
@media (max-height: 35em), (max-aspect-ratio: 1), (max-width: 560px) {
  :root {
    /* These are 60% and 80% of the usual 16 px. */
    --panel-gap: 9.6px;
    --panel-padding-block: 12.8px;
    --forecast-height: 3.2rem;
    --advice-height: 3.5em;
  }

  .gauges { grid-template-columns: auto auto auto; gap: 12px }
  .gauges > div { grid-template: 1fr auto auto / 1fr; gap: 0 }
  .gauges dt { flex-wrap: wrap; gap: 0 0.3rem }
  #advice { padding-block: 4px }
  .score { display: flex; flex-wrap: wrap; align-items: center; justify-content: space-between }
  .verdict { gap: 0 }

  /* The list is the first to give up room, down to a row and a half. */
  .orchards { flex: 0 1 auto; min-height: 4.8rem }
}

/* Compact's smaller text, which is for the same windows, but measured in pixels. */
@media (max-height: 560px), (max-aspect-ratio: 1), (max-width: 560px) {
  :root {
    --title-size: 1.55rem;
    --place-size: 1.2rem;
    --clock-size: 1.2rem;
    --gauge-name-size: 0.78rem;
    --gauge-number-size: 1.2rem;
    --advice-size: 0.9rem;
    --score-size: 2.3rem;
  }

  /* The look enlarges text for a touch screen, and the dusk has no room for that. */
  .at-dusk .panel, .choices button { font-size: 0.875rem }
}

/* Stacked: upright, or 560 px wide or less, where the panel would leave the orchard too little
   width. The panel goes below it, and takes what it needs, up to a share of the window. In a tiny
   one, the 9rem for its buttons and the advice come before the orchard. */
@media (max-aspect-ratio: 1), (max-width: 560px) {
  /* The orchards' buttons get back most of their height, since they're likely to be tapped. */
  :root { --orchard-button-height: 2.4rem }

  .game { --panel-share: 75dvh; grid-template: "notices" auto "stage" minmax(0, 1fr) "panel" max-content / minmax(0, 1fr) }
  .at-ripening, .at-morning { --panel-share: 56dvh }
  .panel { max-height: min(max(9rem, var(--panel-share)), 100dvh); border-right: none; border-top: 1px solid var(--line) }
  .orchards button { padding-inline: 0.55rem; gap: 0.2rem }
  .report { padding-inline: 0.6rem }
}

/* Two columns: stacked, and at least 352 px wide, which fits two names with their bests. Five
   orchards leave one place free, and the two ways to play go there. */
@media (min-width: 22em) and (max-aspect-ratio: 1), (min-width: 22em) and (max-width: 560px) {
  .choices { display: grid }
  .choices > * { grid-area: 1 / 1 }
  .orchards { grid-template-columns: 1fr 1fr }
  .modes { place-self: end; width: calc(50% - var(--choice-gap) / 2) }
  .modes button { padding-inline: 0; font-size: 0.78rem }
}

/* Cramped: 560 px high or less, or 700 px if it's upright, where the orchard shares that height.
   The dusk's opening words say just how to hold, and a spring's night takes their place. */
@media (max-height: 35em), (max-height: 43.75em) and (max-aspect-ratio: 1) {
  :root {
    --panel-gap: 6px;
    --panel-padding-block: 10px;
    --title-size: 1.2rem;
    --story-line-height: 1.3;
    --gauge-name-line-height: 1.3;
  }

  .lead span, .panel:has(.tonight) .lead { display: none }
  .at-dusk #forecast figcaption { margin: 0 }
}

/* At 560 px high or less, the dusk's forecast goes too. */
@media (max-height: 35em) {
  .at-dusk #forecast { display: none }
}

/* Bare: 380 px high or less, or again 700 px if it's upright. The night's forecast goes, and the
   orchards' buttons have one height, whether the panel is stacked or not. */
@media (max-height: 23.75em), (max-height: 43.75em) and (max-aspect-ratio: 1) {
  :root { --orchard-button-height: 2.2rem }

  .gauges + #forecast { display: none }
}

/* At 272 px wide or less, the longest advice takes three lines. They're kept for it, or each
   message would resize the orchard. */
@media (max-width: 17em) {
  :root { --advice-height: 4.5em }
}

/* The report has three layouts of its own.

   Short: 720 px high or less, or narrow. The headings and the diary give up room, so that the maps
   needn't shrink much. */
@media (max-height: 720px), (max-width: 680px) {
  :root {
    --map-width: min(100%, max(19rem, 100dvh - 19rem));
    --diary-height: 6.5rem;
  }

  .maps h2 { margin: 0; font-size: 1.15rem }
}

/* Narrow: 680 px wide or less, which has no room for two maps side by side. The diary goes between
   them, so that it's next to whichever one is tapped. */
@media (max-width: 680px) {
  :root { --map-width: min(100%, 26rem) }

  .report [role="tabpanel"] { display: grid; grid-template-columns: minmax(0, 1fr) }
  .maps { display: contents }
  #cold-map { order: 1; margin-top: 0.8rem }
  #tree-story { flex: 1 }
  .key { flex-basis: 100% }

  /* The choice of night takes a row, for which the maps make room. */
  #shown-night { flex: auto }
  .report:has(#shown-night) .map { max-width: max(19rem, 100dvh - 26rem) }

  /* The dusk's list is narrow here too, so each best goes under its stars. */
  .best { flex-direction: column-reverse; align-items: end; gap: 0; line-height: 1.2 }
}

/* Narrow table: at 840 px wide or less, the table's own column widths would add up to more than
   the report has, so these go by what's in them. */
@media (max-width: 840px) {
  .ledger table { width: 100%; min-width: 0; table-layout: auto }
  .ledger :is(col, th) { width: auto !important }
  .ledger :is(th, td) { padding-inline: 0 0.5rem }
}
