.shares {
  display: grid;
  grid-template-columns: repeat(10, 1fr);
}

.crystal {
  display: block;
  width: 100%;
  fill: none;
  stroke: currentColor;
  stroke-width: 0.9;
  stroke-linejoin: round;
}

.outline { fill: color-mix(in srgb, currentColor 25%, transparent) }

.kind-tumbling g { rotate: 35deg }

@media (prefers-reduced-motion: no-preference) {
  g { animation: rock 2.6s ease-in-out infinite alternate }
  .kind-tumbling g { animation: tumble 11s linear infinite }
}

@keyframes rock {
  from { transform: rotate(-4deg) }
  to { transform: rotate(4deg) }
}

@keyframes tumble {
  to { transform: rotate(1turn) }
}

@media (forced-colors: active) {
  .crystal { stroke: CanvasText }
  .outline { fill: color-mix(in srgb, currentColor 40%, transparent) }
}
