/* The charts of temperature: what both have, then the forecast, and then a tree's diary. */

.plot { position: relative; border-radius: 4px; background: #ffffff0a }
.plot svg { display: block; width: 100%; height: 100% }
.plot polyline { fill: none; stroke: var(--tone); stroke-width: 2; vector-effect: non-scaling-stroke }
.plot line { stroke: var(--line); vector-effect: non-scaling-stroke }
.plot .frost { fill: #7cc6ff30 }
.level { position: absolute; left: 0.35rem; color: var(--ice); font-size: 0.72rem }
.level.mark { left: auto; right: 0.35rem; color: var(--dim); translate: 0 -100% }
.dot { position: absolute; width: 10px; height: 10px; border-radius: 50%; background: #fff; translate: -50% -50% }
.hours { display: flex; justify-content: space-between; color: var(--dim); font-size: 0.75rem }
.hours span { display: flex; justify-content: center; width: 0; white-space: nowrap }
.hours :first-child { justify-content: start }
.hours :last-child { justify-content: end }

#forecast { margin: 0; --tone: var(--ink) }
#forecast figcaption { margin: 0 0 0.4rem; color: var(--dim); font-size: 0.85rem }
#forecast .mark { text-shadow: 0 0 3px var(--night), 0 0 3px var(--night), 0 0 3px var(--night) }
#forecast .plot { height: var(--forecast-height) }

#diary { margin-top: 0.8rem; scroll-margin: 0.4rem }
#diary figcaption { display: flex; flex-wrap: wrap; align-items: center; gap: 0.4rem 0.8rem; margin-bottom: 0.5rem }
#diary select { width: auto; background-color: #1d2348 }
#tree-story { flex: 1 0 20rem; max-width: 100%; color: var(--ink) }
#diary .plot { height: var(--diary-height) }

/* A tree's night often ends near −4°, so the marks are beside the chart, where its line can't cross them. */
#diary .chart { padding-right: 1.9rem }
#diary .mark { left: calc(100% + 0.5rem); right: auto; white-space: nowrap; translate: 0 -50% }

/* The diary's two lines and its holds, and the key to them. */
.actual { --tone: var(--blossom) }
.alone { --tone: #8f98c4 }
.held { --tone: #ffb06640 }
.plot polyline.alone { stroke-width: 1.2 }
.plot .held { fill: var(--tone) }
.key { display: flex; flex-wrap: wrap; gap: 0 0.9rem; margin: 0; padding: 0; color: var(--dim); font-size: 0.8rem }
.key li { display: flex; align-items: center; gap: 0.35rem; margin: 0 }
.key li::before { content: ""; width: 0.9rem; height: 2px; background: var(--tone) }
.key .held::before { height: 0.8rem }

@media (forced-colors: active) {
  .dot, .key li::before { forced-color-adjust: none }
  .dot { background: CanvasText }
  .plot line { stroke-opacity: 0.3 }
  .actual { --tone: CanvasText }
  .alone { --tone: LinkText }
  .held { --tone: color-mix(in srgb, Highlight 25%, transparent) }
  .plot polyline.alone { stroke-width: 5; stroke-dasharray: 5 5 }
  .plot .held { stroke: Highlight; vector-effect: non-scaling-stroke }
  .key .alone::before { height: 5px; background: linear-gradient(90deg, var(--tone) 35%, Canvas 0 65%, var(--tone) 0) }
  .key .held::before { outline: 1px solid Highlight }
}
