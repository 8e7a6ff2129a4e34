/* The panel during the night. */

#clock { font-size: var(--clock-size); font-variant-numeric: tabular-nums; white-space: nowrap }

.gauges { display: grid; gap: 1.1rem; margin: 0 }
.gauges > div { display: grid; grid-template-columns: 1fr auto; align-items: baseline; gap: 0.3rem }
.gauges dt { display: flex; align-items: center; gap: 0.5rem; color: var(--dim); font-size: var(--gauge-name-size); line-height: var(--gauge-name-line-height, inherit) }
.gauges dd { margin: 0; color: var(--tone); font-size: var(--gauge-number-size); font-variant-numeric: tabular-nums }
.blossoms { --tone: var(--blossom) }
.warmth { --tone: var(--warm) }
.freezing { --tone: var(--ice) }

.bar { position: relative; grid-column: 1 / -1; height: 5px; border-radius: 3px; background: var(--line) }
.bar span { display: block; height: 100%; border-radius: inherit; background: var(--tone) }
.bar .goal { position: absolute; inset-block: -3px; width: 2px; background: var(--gold); box-shadow: 0 0 0 1px var(--night); translate: -50% }

/* The key to the blossoms' colors. */
.legend { display: grid; grid-template-columns: 1fr 1fr; gap: 0.3rem; margin: 0; padding: 0; color: var(--dim) }
.legend li { display: flex; align-items: center; gap: 0.5rem; margin: 0 }
.legend li::before { content: ""; width: 0.7rem; height: 0.7rem; border-radius: 50%; background: var(--tone) }
.safe { --tone: #ff9cc2 }
.chilled { --tone: #cbaddb }
.dying { --tone: #7cc6ff }
.dead { --tone: #6b4a3a }

/* The box has a least height, so that a short message doesn't shrink it. */
#advice {
  display: flex;
  align-items: center;
  flex: none;
  min-height: var(--advice-height);
  margin-top: auto;
  padding: 8px 13px;
  border-radius: var(--radius);
  background: #ffffff0d;
  font-size: var(--advice-size);
  line-height: 1.35;
}

#advice.urgent { background: #7cc6ff2e; color: #d9f0ff }
#advice.warm { background: #ffb06629; color: #ffdcb8 }

@media (forced-colors: active) {
  .bar, .legend li::before { forced-color-adjust: none }
  .bar { height: 7px; background: Canvas; outline: 1px solid CanvasText; --tone: Highlight }
  .bar .goal { inset-block: -5px; background: CanvasText; box-shadow: 0 0 0 2px Canvas }
  .legend li::before { outline: 1px solid CanvasText }
  #advice { outline: 1px solid; outline-offset: -1px }
  #advice.urgent { outline: 3px solid Highlight; outline-offset: -3px }
}
