/* What every screen has: the panel, the orchard's canvas, and a strip for notices. */

body { background: var(--night); color: var(--ink) }

.game {
  display: grid;
  grid-template: "panel notices" auto "panel stage" minmax(0, 1fr) / clamp(17rem, 27vw, 23rem) minmax(0, 1fr);
  height: 100dvh;
  background: var(--night);
  max-width: none;
  margin: 0;
  padding: 0;
}

.stage { grid-area: stage; position: relative; min-height: 0 }
#scene { position: absolute; inset: 0; width: 100%; height: 100% }

.panel {
  grid-area: panel;
  display: flex;
  flex-direction: column;
  gap: var(--panel-gap);
  padding: var(--panel-padding-block) var(--panel-padding-inline);
  overflow-y: auto;
  border-right: 1px solid var(--line);
}

.panel p { margin: 0 }
.panel header { display: flex; align-items: baseline; justify-content: space-between; gap: 0.5rem }
h1 { font-weight: 500; line-height: 1.05 }

/* The heading of a night or a sunrise. */
.place { font-size: var(--place-size) }
.place:focus { outline: none }
.place small { color: var(--blossom); font-size: 0.65em; white-space: nowrap }

/* What's below this box stays in view, and what doesn't fit in it scrolls. */
.scrolls { display: flex; flex-direction: column; gap: inherit }
.scrolls > * { flex: none }

/* A box that scrolls has a bar, and a glow and an arrow at each end that has more beyond it. The
   first two layers move with the content, and hide those when the end is reached. The padding
   leaves room for a focus ring. */
.scrolls, .orchards {
  margin: -4px;
  padding: 4px;
  overflow-y: auto;
  scroll-padding: 4px;
  scrollbar-width: auto;
  scrollbar-color: auto;
  background:
    linear-gradient(var(--night) 0 0) top / 100% 18px no-repeat local,
    linear-gradient(var(--night) 0 0) bottom / 100% 18px no-repeat local,
    conic-gradient(from 135deg at top, var(--ink) 90deg, transparent 0) 50% 2px / 14px 7px no-repeat,
    conic-gradient(from -45deg at bottom, var(--ink) 90deg, transparent 0) 50% calc(100% - 2px) / 14px 7px no-repeat,
    radial-gradient(farthest-side at top, #a9b1d366, transparent) top / 100% 16px no-repeat,
    radial-gradient(farthest-side at bottom, #a9b1d366, transparent) bottom / 100% 16px no-repeat;
}

:is(.scrolls, .orchards)::-webkit-scrollbar { width: 6px; height: 6px }
:is(.scrolls, .orchards)::-webkit-scrollbar-thumb { border-radius: 3px; background: var(--dim) }

/* A notice takes its room from the orchard, so that it covers nothing. */
.game > .notices { grid-area: notices; overflow-y: auto; container-type: inline-size }

.notices [role] {
  display: flex;
  align-items: center;
  justify-content: space-between;
  gap: 6px 12px;
  padding: 6px 16px;
  background: #3b2a33;
  line-height: 1.25;
  text-align: start;
}

.notices button { flex: none; border: 1px solid var(--line); background: var(--tint) }

/* A strip that's too narrow for its words and its button puts the button below. */
@container (max-width: 13rem) { .notices [role] { flex-wrap: wrap } }

@media (forced-colors: active) {
  :is(.scrolls, .orchards)::-webkit-scrollbar-thumb { background: CanvasText }
}
