.chart {
  position: absolute;
  inset: 0;
  width: 100%;
  height: 100%;
  overflow: visible;
  fill: none;
  pointer-events: none;
}

text {
  text-anchor: middle;
  dominant-baseline: central;
}

.trees { fill: var(--night) }

.horizon {
  stroke: var(--night);
  stroke-width: 3;
}

.grid {
  stroke: #ffffff26;
  stroke-dasharray: 1 5;
}

.place {
  fill: #b9c8e6a6;
  font-size: 11px;
  letter-spacing: 0.05em;
}

.viewfinder {
  stroke: var(--gold);
  stroke-width: 2;
  filter: drop-shadow(0 0 2px #000a);
}

.border {
  stroke: #ffffff8c;
  stroke-width: 1;
}

.mirror {
  stroke: #ffffff80;
  stroke-width: 1;
  stroke-dasharray: 4 5;
}

.tag { fill: var(--frost) }

.number {
  fill: var(--night);
  font-size: 13px;
  font-weight: 700;
}

.hint {
  stroke: var(--match);
  stroke-width: 3;
  stroke-dasharray: 7 5;
  filter: drop-shadow(0 0 2px #000a);
}

.name path {
  stroke: currentColor;
  stroke-width: 0.8;
}

.name text {
  fill: currentColor;
  stroke: #0a1530b3;
  stroke-width: 3;
  stroke-linejoin: round;
  paint-order: stroke;
  font-size: 12.5px;
}

@media (max-width: 46rem), (max-height: 30rem) {
  .place { font-size: 17px }
  .name text { font-size: 18px }
  .number { font-size: 17px }
}

/* These lie on the page, and not on the sky. */
@media (forced-colors: active) {
  .outside { fill: CanvasText; stroke: Canvas; stroke-width: 3; paint-order: stroke; font-weight: 700 }
}
