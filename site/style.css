@import "stet/look";

@palette { color: #ffb066; gray: cool }

:root {
  --font-heading: "Iowan Old Style", "Palatino Linotype", Palatino, Georgia, serif;
  --radius: 10px;
  --night: #0b1024;
  --line: #ffffff1f;
  --ink: #eef0fb;
  --dim: #a9b1d3;
  --warm: #ffb066;
  --blossom: #ffabc9;
  --ice: #a9dcff;
}

body { background: var(--night); color: var(--ink) }

/* The panel is beside the orchard on a wide screen, and below it on a tall one. */
.game {
  display: grid;
  grid-template: "panel notices" auto "panel stage" minmax(0, 1fr) / clamp(17rem, 27vw, 23rem) minmax(0, 1fr);
  height: 100dvh;
  background: var(--night);
  max-width: none;
  margin: 0;
  padding: 0;
}

/* The panel's spacing is in pixels, so that larger text gets all the room that there is. */
.panel {
  --gap: 16px;
  grid-area: panel;
  display: flex;
  flex-direction: column;
  gap: var(--gap);
  padding: 22px;
  overflow-y: auto;
  border-right: 1px solid var(--line);
}

/* What's below this box stays in view, and what doesn't fit in it scrolls. */
.scrolls { display: flex; flex-direction: column; gap: inherit }
.scrolls > * { flex: none }

/* A box that scrolls has a bar, and a glow and an arrow at each end that has more beyond it. The
   first two layers move with the content, and hide those when the end is reached. The padding
   leaves room for a focus ring. */
.scrolls, .orchards {
  margin: -4px;
  padding: 4px;
  overflow-y: auto;
  scroll-padding: 4px;
  scrollbar-width: auto;
  scrollbar-color: auto;
  background:
    linear-gradient(var(--night) 0 0) top / 100% 18px no-repeat local,
    linear-gradient(var(--night) 0 0) bottom / 100% 18px no-repeat local,
    conic-gradient(from 135deg at top, var(--ink) 90deg, transparent 0) 50% 2px / 14px 7px no-repeat,
    conic-gradient(from -45deg at bottom, var(--ink) 90deg, transparent 0) 50% calc(100% - 2px) / 14px 7px no-repeat,
    radial-gradient(farthest-side at top, #a9b1d366, transparent) top / 100% 16px no-repeat,
    radial-gradient(farthest-side at bottom, #a9b1d366, transparent) bottom / 100% 16px no-repeat;
}

:is(.scrolls, .orchards)::-webkit-scrollbar { width: 6px; height: 6px }
:is(.scrolls, .orchards)::-webkit-scrollbar-thumb { border-radius: 3px; background: var(--dim) }

/* A notice takes its room from the orchard, so that it covers nothing. */
.game > .notices { grid-area: notices; overflow-y: auto; container-type: inline-size }

.notices [role] {
  display: flex;
  align-items: center;
  justify-content: space-between;
  gap: 6px 12px;
  padding: 6px 16px;
  background: #3b2a33;
  line-height: 1.25;
  text-align: start;
}

.notices button { flex: none; border: 1px solid var(--line); background: #ffffff12 }
@container (max-width: 13rem) { .notices [role] { flex-wrap: wrap } }

.stage { grid-area: stage; position: relative; min-height: 0 }

#scene { position: absolute; inset: 0; width: 100%; height: 100% }

h1 { font-size: 2rem; font-weight: 500; line-height: 1.05 }

.lead, .story { color: var(--dim); line-height: 1.5 }
.lead strong { color: var(--ink) }
.story { font-style: italic; min-height: 3em }

.tonight { font-style: normal }
.tonight strong { display: block; color: var(--blossom) }

.choices { display: contents }
.orchards { display: grid; flex: none; gap: 0.35rem }
.modes { margin-top: calc(0.35rem - var(--gap)) }
.segmented { display: flex; width: auto; background: #ffffff12 }
.segmented button { flex: auto; height: auto; min-height: 1.9rem; color: var(--dim) }
.segmented button[aria-pressed="true"] { background: #ffb06640; color: var(--ink) }

.orchards button {
  justify-content: space-between;
  height: 2.5rem;
  border: 1px solid var(--line);
  background: none;
  color: var(--ink);
}

.orchards button > div { display: grid; text-align: left; line-height: 1.1 }
.reached { color: var(--blossom); font-size: 0.7rem; font-style: normal }
.orchards button:hover { background: #ffffff12 }
.orchards button[aria-pressed="true"] { border-color: var(--warm); background: #ffb0661f }

.buttons { display: flex; gap: 8px; margin-top: auto }
.buttons button { height: auto; min-height: 52px; font-size: 1.05rem; line-height: 1.2; white-space: normal }
.buttons .icon { flex: none; width: 44px; min-width: 0; color: var(--ink) }
.buttons > .primary, .hold { flex: 1 }
.hold button { width: 100%; padding-inline: 4px }
.hold button[aria-pressed="true"] { background: #ffe0b0; color: #2b1600; box-shadow: 0 0 2rem #ffb066aa }

/* A long press mustn't scroll, select or open a menu. */
.hold, .at-night .stage {
  touch-action: none;
  user-select: none;
  -webkit-user-select: none;
  -webkit-touch-callout: none;
  cursor: pointer;
}

.panel header { display: flex; align-items: baseline; justify-content: space-between; gap: 0.5rem }
.place { font-size: 1.5rem }
.place small { color: var(--blossom); font-size: 0.65em; white-space: nowrap }
#clock { font-size: 1.35rem; font-variant-numeric: tabular-nums; white-space: nowrap }

.gauges { display: grid; gap: 1.1rem; margin: 0 }
.gauges > div { display: grid; grid-template-columns: 1fr auto; align-items: baseline; gap: 0.3rem }
.gauges dt { color: var(--dim) }
.gauges dd { margin: 0; color: var(--tone); font-size: 1.5rem; font-variant-numeric: tabular-nums }
.blossoms { --tone: var(--blossom) }
.warmth { --tone: var(--warm) }
.freezing { --tone: var(--ice) }

dialog { background: #141b3a }
dialog.pause { display: grid; gap: 0.6rem; width: 19rem; text-align: center }
dialog.pause > * { margin: 0 }
dialog.pause button { height: 2.6rem }

.best { display: flex; align-items: center; gap: 0.5rem }
.best small { color: var(--dim); font-variant-numeric: tabular-nums }
.stars { display: inline-flex; gap: 0.1em; color: #59618a }
.stars span { display: flex }
.stars svg { width: 1em; height: 1em }
.stars .earned { color: #ffd166 }
.stars .earned svg { fill: currentColor }

.at-dusk h1 { margin: 0 }
.at-dusk .buttons { flex-wrap: wrap }
#start, #start-over { padding-inline: 3px }
#start-over { width: 5.6rem; font-size: 0.8rem }
.goals { display: flex; flex: 0 0 100%; flex-wrap: wrap; justify-content: space-between; margin: 0; padding: 0; container-type: inline-size }
.goals li { display: flex; align-items: center; gap: 0.25rem; margin: 0 }
.goals .stars > :not(.earned) { display: none }
@container (max-width: 18rem) { .goals .unit { display: none } }

.place:focus { outline: none }
.score { display: grid; gap: 0.4rem }
.score .stars { font-size: 1.8rem }
#peaches, #blossoms-left { color: var(--warm); font: 1.3rem var(--font-heading) }
#blossoms-left { color: var(--blossom) }
:is(#peaches, #blossoms-left) strong { font-size: 3.4rem; font-weight: 500; line-height: 1 }
.verdict { display: grid; gap: 0.3rem; color: var(--dim) }
.buttons > button:not(.primary), .pause > button:not(.primary) { border: 1px solid var(--line); background: #ffffff12 }

.report {
  grid-area: stage;
  z-index: 1;
  min-height: 0;
  padding: 0.6rem 1.4rem 1rem;
  overflow-y: auto;
  background: linear-gradient(#141a3a, #2b2145 65%, #4a2c45);
  animation: appear 0.8s;
}

@keyframes appear { from { opacity: 0 } }

.report.clear { background: linear-gradient(#141a3a 3.3rem, transparent 3.3rem) }
.report > header { display: flex; flex-wrap: wrap; align-items: center; gap: 0.4rem 1rem }
.report [role="tablist"] { flex: 1 0 auto; border: none; box-shadow: none }
.report [role="tabpanel"] { max-width: 70rem; margin: 0.8rem auto 0 }
.report h2 { font: 500 1.35rem var(--font-heading) }
.report p, .panel p { margin: 0 }
.report figure { margin: 0 }
.report figcaption { color: var(--ink) }
.report figcaption p { color: var(--dim); font-size: 0.9rem }

.maps { display: grid; grid-template-columns: 1fr 1fr; gap: 1.2rem; text-align: center }
.maps figure { display: grid; grid-template-rows: 1fr auto; justify-items: center; gap: 0.4rem }
.map { position: relative; width: min(100%, max(22rem, 100dvh - 22.5rem)); aspect-ratio: 1 }
.map > * { position: absolute; inset: 0; width: 100%; height: 100% }
.map canvas { border-radius: 50% }
.map svg { overflow: visible }
.map .fan { fill: var(--dim) }
.tree { cursor: pointer; text-anchor: middle }
.tree rect { fill: transparent }
.tree.chosen rect { fill: #ffffff21; stroke: #fff; stroke-width: 0.08 }
.tree .full-crop { fill: none; stroke: #ffb06666; stroke-width: 0.05 }
.tree .peach { fill: #ff9d5c }
.tree .flower { fill: #f27fae }
.tree .count { fill: var(--ink); font-size: 0.7px }
.tree .temperature { fill: #0a1030; font-size: 0.68px; font-weight: 600 }
.tree .time { fill: #c6cdea; font-size: 0.6px }

.plot { position: relative; height: 7rem; border-radius: 4px; background: #ffffff0a }
.plot svg { display: block; width: 100%; height: 100% }
.plot polyline { fill: none; stroke: var(--tone); stroke-width: 2; vector-effect: non-scaling-stroke }
.plot polyline.alone { stroke-width: 1.2 }
.plot .frost { fill: #7cc6ff30 }
.plot .held { fill: var(--tone) }
.plot line { stroke: var(--line); vector-effect: non-scaling-stroke }
.level { position: absolute; left: 0.35rem; color: var(--ice); font-size: 0.72rem }
.level.mark { left: auto; right: 0.35rem; color: var(--dim); translate: 0 -100% }
.hours { display: flex; justify-content: space-between; color: var(--dim); font-size: 0.75rem }
.hours span { display: flex; justify-content: center; width: 0; white-space: nowrap }
.hours :first-child { justify-content: start }
.hours :last-child { justify-content: end }
.actual { --tone: var(--blossom) }
.alone { --tone: #8f98c4 }
.held { --tone: #ffb06640 }

.dot {
  position: absolute;
  width: 10px;
  height: 10px;
  border-radius: 50%;
  background: #fff;
  translate: -50% -50%;
}

#diary { margin-top: 0.8rem; scroll-margin: 0.4rem }
#diary .plot { height: 9rem }

/* A tree's night often ends near −4°, so the marks are beside the chart, where its line can't cross them. */
#diary .chart { padding-right: 1.9rem }
#diary .mark { left: calc(100% + 0.5rem); right: auto; white-space: nowrap; translate: 0 -50% }
#diary figcaption { display: flex; flex-wrap: wrap; align-items: center; gap: 0.4rem 0.8rem; margin-bottom: 0.5rem }
#diary select { width: auto; background-color: #1d2348 }
#tree-story { flex: 1 0 20rem; max-width: 100%; color: var(--ink) }
.key { display: flex; flex-wrap: wrap; gap: 0 0.9rem; margin: 0; padding: 0; color: var(--dim); font-size: 0.8rem }
.key li { display: flex; align-items: center; gap: 0.35rem; margin: 0 }
.key li::before { content: ""; width: 0.9rem; height: 2px; background: var(--tone) }
.key .held::before { height: 0.8rem }

.ledger { display: grid; gap: 0.6rem; max-width: 38rem; margin-inline: auto }
.ledger > p { color: var(--dim) }
.ledger > div { max-height: calc(100dvh - 8.5rem); border-radius: var(--radius) }
.ledger :is(th, td) { padding-inline-end: 1rem; background: #141a3a }

.gauges dt { display: flex; align-items: center; gap: 0.5rem; font-size: 0.95rem }
.bar { position: relative; grid-column: 1 / -1; height: 5px; border-radius: 3px; background: var(--line) }
.bar span { display: block; height: 100%; border-radius: inherit; background: var(--tone) }
.bar .goal { position: absolute; inset-block: -3px; width: 2px; background: #ffd166; box-shadow: 0 0 0 1px var(--night); translate: -50% }

#forecast { margin: 0; --tone: var(--ink) }
#forecast figcaption { margin: 0 0 0.4rem; color: var(--dim); font-size: 0.85rem }
#forecast .mark { text-shadow: 0 0 3px var(--night), 0 0 3px var(--night), 0 0 3px var(--night) }
#forecast .plot { height: clamp(3.5rem, 11dvh, 6rem) }

#advice {
  display: flex;
  align-items: center;
  flex: none;
  min-height: 4.4em;
  margin-top: auto;
  padding: 8px 13px;
  border-radius: var(--radius);
  background: #ffffff0d;
  font-size: 1rem;
  line-height: 1.35;
}

#advice.urgent { background: #7cc6ff2e; color: #d9f0ff }
#advice.warm { background: #ffb06629; color: #ffdcb8 }
#advice + .buttons { margin-top: 0 }

.legend { display: grid; grid-template-columns: 1fr 1fr; gap: 0.3rem; margin: 0; padding: 0; color: var(--dim) }
.legend li { display: flex; align-items: center; gap: 0.5rem; margin: 0 }
.legend li::before { content: ""; width: 0.7rem; height: 0.7rem; border-radius: 50%; background: var(--tone) }
.safe { --tone: #ff9cc2 }
.chilled { --tone: #cbaddb }
.dying { --tone: #7cc6ff }
.dead { --tone: #6b4a3a }

/* What gives way goes by ems, which grow with the browser's font size. The size of the text goes by
   pixels, so that asking for larger text never selects a smaller one. */
@media (max-height: 43.75em) {
  .panel { --gap: 11px; padding: 16px }
  .legend { display: none }
  .orchards button { height: 2.1rem }
  .at-dusk .chart { display: none }
}

/* A phone, held either way, has room for just a row of gauges. */
@media (max-height: 35em), (max-aspect-ratio: 1), (max-width: 560px) {
  .panel { --gap: 9.6px; padding: 12.8px 16px }
  .legend { display: none }
  .gauges { grid-template-columns: auto auto auto; gap: 12px }
  .gauges > div { grid-template: 1fr auto auto / 1fr; gap: 0 }
  .gauges dt { flex-wrap: wrap; gap: 0 0.3rem }
  #advice { min-height: 3.5em; padding-block: 4px }
  #forecast .plot { height: 3.2rem }
  .score { display: flex; flex-wrap: wrap; align-items: center; justify-content: space-between }
  .verdict { gap: 0 }

  /* The list is the first to give up room, down to a row and a half. */
  .orchards { flex: 0 1 auto; min-height: 4.8rem }
}

@media (max-height: 560px), (max-aspect-ratio: 1), (max-width: 560px) {
  h1 { font-size: 1.55rem }
  .place, #clock, .gauges dd { font-size: 1.2rem }
  .gauges dt { font-size: 0.78rem }
  #advice { font-size: 0.9rem }
  :is(#peaches, #blossoms-left) strong { font-size: 2.3rem }

  /* The look enlarges text for a touch screen, and the dusk has no room for that. */
  .at-dusk .panel, .orchards button, .modes button { font-size: 0.875rem }
}

@media (max-height: 43.75em) and (max-aspect-ratio: 1), (max-height: 23.75em) {
  .gauges + #forecast { display: none }
  .at-dusk .orchards button { height: 2.2rem }
}

/* A short screen's dusk says just how to hold, and a spring's has its night in place of that. */
@media (max-height: 43.75em) and (max-aspect-ratio: 1), (max-height: 35em) {
  .panel { --gap: 6px; padding-block: 10px }
  .at-dusk h1 { font-size: 1.2rem }
  .at-dusk #forecast figcaption { margin: 0 }
  .lead, .story, .gauges dt { line-height: 1.3 }
  .story { min-height: 2.6em }
  .lead span, .panel:has(.tonight) .lead { display: none }
}

@media (max-height: 35em) {
  .at-dusk #forecast { display: none }
}

/* The panel takes what it needs, up to a share of the window. In a tiny one, its buttons and the
   advice come before the orchard. */
@media (max-aspect-ratio: 1), (max-width: 560px) {
  .game { grid-template: "notices" auto "stage" minmax(0, 1fr) "panel" max-content / minmax(0, 1fr) }
  .panel { max-height: min(max(9rem, var(--share, 75dvh)), 100dvh); border-right: none; border-top: 1px solid var(--line) }
  .at-ripening, .at-morning { --share: 56dvh }
  .orchards button { height: 2.4rem; padding-inline: 0.55rem; gap: 0.2rem }
  .report { padding-inline: 0.6rem }
  .at-dusk .chart { display: none }
}

/* The longest advice has its three lines kept for it, or each message would resize the orchard. */
@media (max-width: 17em) {
  #advice { min-height: 4.5em }
}

/* Five orchards in two columns leave one place free, and the panel has no other room. */
@media (max-aspect-ratio: 1) and (min-width: 22em), (22em <= width <= 560px) {
  .orchards { grid-template-columns: 1fr 1fr }
  .choices { display: grid }
  .choices > * { grid-area: 1 / 1 }
  .modes { place-self: end; width: calc(50% - 0.175rem) }
  .modes button { padding-inline: 0; font-size: 0.78rem }
}

/* In a short window, the headings and the chart give up room, so that the maps needn't shrink much. */
@media (max-height: 720px), (max-width: 680px) {
  .maps h2 { margin: 0; font-size: 1.15rem }
  .map { width: min(100%, max(19rem, 100dvh - 19rem)) }
  #diary .plot { height: 6.5rem }
}

/* The chart goes between the maps, so that it's next to whichever one is tapped. */
@media (max-width: 680px) {
  .report [role="tabpanel"] { display: grid; grid-template-columns: minmax(0, 1fr) }
  .maps { display: contents }
  #cold-map { order: 1; margin-top: 0.8rem }
  #tree-story { flex: 1 }
  .key { flex-basis: 100% }
  #shown-night { flex: auto }
  .map { width: min(100%, 26rem) }
  .report:has(#shown-night) .map { max-width: max(19rem, 100dvh - 26rem) }
  .best { flex-direction: column-reverse; align-items: end; gap: 0; line-height: 1.2 }
}

/* The table's own column widths add up to more than a phone has, so these go by what's in them. */
@media (max-width: 840px) {
  .ledger table { width: 100%; min-width: 0; table-layout: auto }
  .ledger :is(col, th) { width: auto !important }
  .ledger :is(th, td) { padding-inline: 0 0.5rem }
}

/* A high-contrast theme takes over most colors and drops gradients. But it leaves those of a chart,
   and the look keeps those of a pressed button, so here they're given the theme's own. */
@media (forced-colors: active) {
  .game { --ink: CanvasText; --dim: CanvasText; --line: CanvasText }
  .game button[aria-pressed="true"] { border-color: Highlight !important; background: Highlight !important; outline-color: CanvasText; box-shadow: none }
  .game [aria-pressed="true"], .game [aria-pressed="true"] * { color: HighlightText !important }
  #advice { outline: 1px solid; outline-offset: -1px }
  #advice.urgent { outline: 3px solid Highlight; outline-offset: -3px }

  .bar, .dot, .map, :is(.key, .legend) li::before { forced-color-adjust: none }
  .bar { height: 7px; background: Canvas; outline: 1px solid CanvasText; --tone: Highlight }
  .bar .goal { inset-block: -5px; background: CanvasText; box-shadow: 0 0 0 2px Canvas }
  .legend li::before { outline: 1px solid CanvasText }
  :is(.scrolls, .orchards)::-webkit-scrollbar-thumb { background: CanvasText }

  .report:not(.clear) { background: Canvas }
  .report.clear > header { background: Canvas }
  .map { --ink: #fff; --dim: #fff; border-radius: var(--radius); background: var(--night) }
  .plot line { stroke-opacity: 0.3 }
  .dot { background: CanvasText }
  .actual { --tone: CanvasText }
  .alone { --tone: LinkText }
  .plot polyline.alone { stroke-width: 5; stroke-dasharray: 5 5 }
  .key .alone::before { height: 5px; background: linear-gradient(90deg, var(--tone) 35%, Canvas 0 65%, var(--tone) 0) }
  .held { --tone: color-mix(in srgb, Highlight 25%, transparent) }
  .plot .held { stroke: Highlight; vector-effect: non-scaling-stroke }
  .key .held::before { outline: 1px solid Highlight }
}
