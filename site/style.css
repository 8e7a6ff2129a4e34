@import "stet/look";

/* Each of these has all the rules of its parts, with those for a high-contrast theme at its end. */
@import "./styles/frame.css";
@import "./styles/controls.css";
@import "./styles/dusk.css";
@import "./styles/night.css";
@import "./styles/sunrise.css";
@import "./styles/report.css";
@import "./styles/charts.css";

/* This lists the layouts, and what gives way in each. It sets the sizes that those files take from
   variables, and comes last so that it can hide or rearrange their parts. */
@import "./styles/layouts.css";

@palette { color: #ffb066; gray: cool }

:root {
  --font-heading: "Iowan Old Style", "Palatino Linotype", Palatino, Georgia, serif;
  --radius: 10px;
  --night: #0b1024;
  --line: #ffffff1f;
  --tint: #ffffff12;
  --ink: #eef0fb;
  --dim: #a9b1d3;
  --warm: #ffb066;
  --blossom: #ffabc9;
  --ice: #a9dcff;
  --gold: #ffd166;
  --dawn: #141a3a;
}

/* A high-contrast theme takes over most colors and drops gradients. But it leaves those of a chart,
   and the look keeps those of a pressed button, so such parts are given the theme's own. */
@media (forced-colors: active) {
  .game { --ink: CanvasText; --dim: CanvasText; --line: CanvasText }
}
