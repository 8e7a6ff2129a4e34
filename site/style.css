@import "stet/look";

@palette { color: #ffb066; gray: cool }

:root {
  --font-heading: "Iowan Old Style", "Palatino Linotype", Palatino, Georgia, serif;
  --radius: 10px;
  --night: #0b1024;
  --line: #ffffff1f;
  --ink: #eef0fb;
  --dim: #a9b1d3;
  --warm: #ffb066;
  --blossom: #ffabc9;
  --ice: #a9dcff;
}

body { background: var(--night); color: var(--ink) }

/* The panel is beside the orchard on a wide screen, and below it on a tall one. */
.game {
  display: grid;
  grid-template: "panel stage" 100dvh / clamp(17rem, 27vw, 23rem) minmax(0, 1fr);
  background: var(--night);
  max-width: none;
  margin: 0;
  padding: 0;
}

.panel {
  grid-area: panel;
  display: flex;
  flex-direction: column;
  gap: 1rem;
  padding: 1.4rem;
  overflow-y: auto;
  border-right: 1px solid var(--line);
}

.stage { grid-area: stage; position: relative; min-height: 0 }

#scene { position: absolute; inset: 0; width: 100%; height: 100% }

h1 { font-size: 2rem; font-weight: 500; line-height: 1.05 }
