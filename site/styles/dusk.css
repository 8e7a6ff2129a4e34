/* The panel before a night begins. */

.at-dusk h1 { margin: 0; font-size: var(--title-size) }

.lead, .story { color: var(--dim); line-height: var(--story-line-height) }
.lead strong { color: var(--ink) }

/* A story keeps room for two lines, so that a short one doesn't move what's below it. */
.story { font-style: italic; min-height: calc(2em * var(--story-line-height)) }

/* In a spring, the night takes the story's place. */
.tonight { font-style: normal }
.tonight strong { display: block; color: var(--blossom) }

/* The two ways to play follow the orchards as closely as those follow each other. */
.choices { display: contents; --choice-gap: 0.35rem }
.orchards { display: grid; flex: none; gap: var(--choice-gap) }
.modes { margin-top: calc(var(--choice-gap) - var(--panel-gap)) }

.orchards button {
  justify-content: space-between;
  height: var(--orchard-button-height);
  border: 1px solid var(--line);
  background: none;
  color: var(--ink);
}

.orchards button:hover { background: var(--tint) }
.orchards button[aria-pressed="true"] { border-color: var(--warm); background: #ffb0661f }
.orchards button > div { display: grid; text-align: left; line-height: 1.1 }
.reached { color: var(--blossom); font-size: 0.7rem; font-style: normal }
.best { display: flex; align-items: center; gap: 0.5rem }
.best small { color: var(--dim); font-variant-numeric: tabular-nums }

.goals { display: flex; flex: 0 0 100%; flex-wrap: wrap; justify-content: space-between; margin: 0; padding: 0; container-type: inline-size }
.goals li { display: flex; align-items: center; gap: 0.25rem; margin: 0 }
.goals .stars > :not(.earned) { display: none }

/* The word "peaches" goes before it would push the last goal onto a second line. */
@container (max-width: 18rem) { .goals .unit { display: none } }
