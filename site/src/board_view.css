.board {
  --polygon-width: 15rem;
  --lettering: 1;
  display: flex;
  flex-wrap: wrap;
  justify-content: center;
  row-gap: 2rem;
  padding: 0 0.5rem 1rem;
  border: 1px solid var(--border);
  border-radius: var(--radius);
  background: radial-gradient(var(--border) 1px, transparent 1.2px) center / 18px 18px, var(--card);
}
.board[data-polygons="1"], .board[data-polygons="2"] { --polygon-width: 20rem }
.board[data-polygons="4"] { --polygon-width: 17rem }
figure { width: var(--polygon-width); max-width: 100%; margin: 0 }
svg { display: block; width: 100%; overflow: visible; user-select: none }
text { text-anchor: middle; dominant-baseline: central }
.word { margin-inline: 1.25rem; text-wrap: balance; font: italic 1.05rem var(--font-math); word-spacing: 0.2em; text-align: center; color: var(--muted-foreground) }

.face { fill: light-dark(oklch(0.92 0.05 var(--hue)), oklch(0.33 0.05 var(--hue))); transition: fill 0.4s }
.numeral { font: 22px var(--font-math); fill: var(--muted-foreground) }

.edge { color: var(--foreground) }
.edge.picked { color: var(--primary-text) }
.edge.glued { color: light-dark(oklch(0.53 0.17 var(--hue)), oklch(0.78 0.14 var(--hue))) }
.line, .halo, .handle { fill: none; stroke: currentColor; stroke-linecap: round }
.line { stroke-width: 1.6 }
.glued .line, .picked .line { stroke-width: 4 }
.halo { stroke-width: 16; opacity: 0; transition: opacity 0.15s }
.lit .halo { opacity: 0.15 }
.picked .halo, .edge:has(.handle:hover) .halo { opacity: 0.25 }
.edge:has(.handle:focus-visible) .halo { opacity: 0.5 }
.picked.glued .line { stroke-dasharray: 1 7 }
.arrow { fill: currentColor }
.label { font: italic calc(22px * var(--lettering)) var(--font-math); fill: currentColor }
.label[data-size=medium] { font-size: calc(16px * var(--lettering)) }
.label[data-size=small] { font-size: 12px }
.partner { font-size: 0.6em }
.handle { stroke: transparent; stroke-width: 32; cursor: pointer; outline: none }

.corner > * { scale: var(--lettering) }
.corner circle { fill: var(--card); stroke: var(--foreground); stroke-width: 1.2; transition: fill 0.3s }
.corner text { font: 600 12px var(--font-sans); fill: var(--foreground); cursor: default }
.corner.merged circle { fill: var(--foreground) }
.corner.merged text { fill: var(--card) }
.corner.pointed circle { fill: var(--primary); stroke: var(--primary); stroke-width: 7 }
.corner.pointed text { fill: var(--primary-foreground) }

.thumbnail { display: flex; justify-content: center; height: 7rem }
.thumbnail svg { min-width: 0; max-width: 6.5rem }
.thumbnail .line { vector-effect: non-scaling-stroke }

/* On a laptop, each ready-made board is one row, which leaves room for the controls under it. */
@media (min-width: 75rem) and (max-height: 66rem) {
  .board[data-polygons="1"], .board[data-polygons="2"] { --polygon-width: 17rem }
  .board.few-sides[data-polygons="4"] { --polygon-width: 25%; --lettering: 1.15 }
  .board.few-sides[data-polygons="5"] { --polygon-width: 20%; --lettering: 1.35 }
}

@media (max-width: 40rem) {
  .board:not([data-polygons="1"]) { --polygon-width: 50%; padding-inline: 0 }
}
