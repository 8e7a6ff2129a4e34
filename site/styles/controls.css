/* The buttons, the dialogs and the stars, which several screens share. */

/* The row at the foot of the panel. At dusk the goals take a line above it, and at night the advice
   has already pushed it down. */
.buttons { display: flex; gap: 8px; margin-top: auto }
.at-dusk .buttons { flex-wrap: wrap }
#advice + .buttons { margin-top: 0 }
.buttons button { height: auto; min-height: 52px; font-size: 1.05rem; line-height: 1.2; white-space: normal }
.buttons .icon { flex: none; width: 44px; min-width: 0; color: var(--ink) }
.buttons > .primary, .hold { flex: 1 }
:is(.buttons, .pause) > button:not(.primary) { border: 1px solid var(--line); background: var(--tint) }
#start, #start-over { padding-inline: 3px }
#start-over { width: 5.6rem; font-size: 0.8rem }

.hold button { width: 100%; padding-inline: 4px }
.hold button[aria-pressed="true"] { background: #ffe0b0; color: #2b1600; box-shadow: 0 0 2rem #ffb066aa }

/* A long press mustn't scroll, select or open a menu. */
.hold, .at-night .stage {
  touch-action: none;
  user-select: none;
  -webkit-user-select: none;
  -webkit-touch-callout: none;
  cursor: pointer;
}

.segmented { display: flex; width: auto; background: var(--tint) }
.segmented button { flex: auto; height: auto; min-height: 1.9rem; color: var(--dim) }
.segmented button[aria-pressed="true"] { background: #ffb06640; color: var(--ink) }

dialog { background: #141b3a }
dialog.pause { display: grid; gap: 0.6rem; width: 19rem; text-align: center }
dialog.pause > * { margin: 0 }
dialog.pause button { height: 2.6rem }

.stars { display: inline-flex; gap: 0.1em; color: #59618a }
.stars span { display: flex }
.stars svg { width: 1em; height: 1em }
.stars .earned { color: var(--gold) }
.stars .earned svg { fill: currentColor }

@media (forced-colors: active) {
  .game button[aria-pressed="true"] { border-color: Highlight !important; background: Highlight !important; outline-color: CanvasText; box-shadow: none }
  .game [aria-pressed="true"], .game [aria-pressed="true"] * { color: HighlightText !important }
}
