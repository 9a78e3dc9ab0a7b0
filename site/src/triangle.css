svg {
  display: block;
  width: 100%;
  cursor: pointer;
  touch-action: pan-y pinch-zoom;
  user-select: none;
}

text {
  fill: currentColor;
  font-size: 11px;
}

.dot {
  transition: opacity 0.4s;
  --level-part: calc(100% * var(--column-shares) / max(10 - var(--plate-shares), 1));
  fill: currentColor;
  color: color-mix(
    in srgb,
    var(--plates) calc(10% * var(--plate-shares)),
    color-mix(in srgb, var(--columns) var(--level-part), var(--tumbling))
  );
}

.hollow {
  r: 3.4px;
  fill: none;
  stroke: currentColor;
  stroke-width: 1.2;
}

.ruled-out { opacity: 0.14 }

.chosen {
  fill: none;
  stroke: white;
  stroke-width: 2;
}

/* On a phone, the photographs should be in sight while the cloud is mixed. */
@media (max-width: 46rem) {
  svg { width: 15.5rem; margin: auto }
}

/* A high-contrast theme changes the panel, but not a drawing's own colors. */
@media (forced-colors: active) {
  .dot { color: CanvasText }
  text { fill: CanvasText }
  .chosen { stroke: CanvasText }
}

/* With large text on a phone (see style.css), the triangle shrinks to its panel. */
@container (width < 17.5rem) {
  svg { max-width: 100% }
}
