.stock {
  display: grid;
  grid-template-columns: repeat(var(--columns, 3), minmax(0, var(--box-width, 1fr)));
  justify-content: center;
  gap: 8px;
}

/* The carpet has a square to turn in, and the labels have room of their own. A box grows if they need it to. */
.stock-box {
  position: relative;
  display: flex;
  flex-wrap: wrap;
  place-content: space-between center;
  align-items: center;
  gap: 2px;
  aspect-ratio: 1;
  height: auto;
  min-width: 0;
  min-height: auto;
  padding: 0;
  border-radius: 12px;
  background: rgb(255 240 220 / 0.055);
  cursor: grab;
  touch-action: none;
  transition: background 120ms, box-shadow 120ms;
}

.stock-box:hover { background: rgb(255 240 220 / 0.11) }
.stock-box[aria-pressed="true"] { background: rgb(255 240 220 / 0.14); box-shadow: inset 0 0 0 2px var(--light) }
.stock-box > svg { flex: none; width: 76%; height: auto; margin-top: 4%; overflow: visible; pointer-events: none }
.spin { transition: rotate 140ms ease-out }
.cloth { transition: opacity 200ms }
.down:not([aria-pressed="true"]) { background: none; box-shadow: inset 0 0 0 1px rgb(255 240 220 / 0.07) }
.down:not([aria-pressed="true"]) .cloth { opacity: 0.13 }
.stock-box.down.tackable { background: rgb(227 183 102 / 0.14); box-shadow: inset 0 0 0 2px #e3b766; cursor: crosshair }
.hinted { outline: 2px dashed #fff; outline-offset: -2px }
.outline { fill: none; stroke: var(--main); stroke-width: 7; stroke-linecap: round }

/* It's the same size with a badge or without, so that nothing moves under the pointer. */
.labels { flex: 0 0 100%; display: flex; align-items: center; min-width: 0; height: 1.4em; font-size: 0.8rem; pointer-events: none }
.digit { margin-left: 8%; font-size: 0.7rem; line-height: 1; opacity: 0.55 }

.badge {
  flex: none;
  display: flex;
  align-items: center;
  gap: 0.2em;
  height: 100%;
  margin-left: auto;
  padding: 0 0.45em 0 0.3em;
  border-radius: 1em;
  background: #4b3a45;
  color: #fff4e0;
  font: 700 1em / 1.1 var(--font-sans);
}

.badge :global(svg) { width: 1em; height: 1em }
.badge.tacked { padding: 0 0.45em; background: #ffd673; color: #2a1810 }
.tacked :global(svg) { width: 1.15em; height: 1.15em; rotate: -30deg }
.nowhere { background: #c81e1e; box-shadow: inset 0 0 0 1.5px #fff; color: #fff }

@media (width < 820px), (height < 560px) {
  .labels { height: 1.3em; font-size: 0.68rem }
  .badge { gap: 0.1em; padding: 0 0.35em 0 0.2em }
}

@media (hover: none) {
  .digit { display: none }
}

.count-4, .count-7, .count-8 { --columns: 4 }

@media (width >= 820px) and (height >= 880px) {
  .count-4 { --columns: 2; --box-width: 150px }
  .count-7, .count-8 { --columns: 3 }
}

@media (width >= 820px) and (height < 720px) {
  .count-5, .count-6 { --columns: 4 }
}

@media (width < 820px) {
  .stock { --columns: 4; --box-width: min(96px, 11.5vh); gap: 6px }
  .count-3, .count-6 { --columns: 3 }
  .count-5 { --columns: 5 }
}

/* Two rows at full size would leave a short phone too little floor. There the labels go beside the carpet, if they fit. */
@media (width < 820px) and (560px <= height < 700px) {
  .count-6 { --columns: 6 }
  .count-7, .count-8 { --box-width: 96px }
  :is(.count-7, .count-8) .stock-box { align-content: center; aspect-ratio: auto; min-height: max(46px, 7.8vh) }
  :is(.count-7, .count-8) .stock-box > svg { width: max(38px, 6.4vh); margin-block: 2px }
  :is(.count-7, .count-8) .labels { flex-basis: 3em; align-self: end }
  :is(.count-7, .count-8) .digit { position: absolute; top: 4px; right: 7px }
}

@media (width >= 600px) and (height < 560px) {
  .stock { --columns: 4; --box-width: 18vh; gap: 4px }
  .count-3 { --columns: 3; --box-width: 26vh }
  .count-4 { --box-width: 22vh }
  .count-5 { --columns: 5; --box-width: 22vh }
  .count-6 { --columns: 6; --box-width: 22vh }
  .digit { display: none }
}
