.sketch {
  flex: none;
  width: var(--sketch-width, 4rem);
  height: auto;
  color: var(--primary-text);
  fill: none;
  stroke: currentColor;
  stroke-width: 1.4;
  stroke-linecap: round;
  stroke-linejoin: round;
}
.sketch.open { color: var(--muted-foreground) }
path, circle, ellipse { vector-effect: non-scaling-stroke }
text { font: italic 28px var(--font-math); fill: currentColor; stroke: none; text-anchor: middle; dominant-baseline: central }
.skin { fill: color-mix(in oklab, currentColor 14%, var(--card)) }
.inside { fill: color-mix(in oklab, currentColor 34%, var(--card)) }
.gap { fill: var(--card) }
.thick { stroke-width: 2.8 }
.dashed { stroke-dasharray: 2 3.5 }
