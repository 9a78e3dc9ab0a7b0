.dome {
  position: relative;
  max-width: var(--dome-width);
  margin-inline: auto;
  aspect-ratio: 1;
  border-radius: 50%;
  background: radial-gradient(circle at 50% 80%, #2b4a7c, #14254a 70%);
  cursor: crosshair;
  user-select: none;
}

#unveiled, .test-sky {
  display: block;
  width: 100%;
  border-radius: 50%;
}

/* The two skies fade as one picture, or one would show through the other. */
.skies { transition: opacity 0.3s; forced-color-adjust: none }
.waiting .skies { opacity: 0.3 }

.progress {
  position: absolute;
  inset: 0;
  display: grid;
  place-content: center;
  justify-items: center;
  gap: 0.75rem;
}

.unveiled { cursor: default }

/* How far the opening's edge is from the sun, in widths of the dome. At rest it's off the dome. */
@property --reach {
  syntax: "<percentage>";
  inherits: false;
  initial-value: 100%;
}

#unveiled, .rim {
  --around-sun: 100% 100% at 50% var(--sun);
  position: absolute;
  inset: 0;
}

/* The other two choices skip the opening, or their captions would be wrong. */
#unveiled.shows-hidden { mask: radial-gradient(var(--around-sun), #000 var(--reach), #0000 0) }
#unveiled.shows-halves { clip-path: inset(0 50% 0 0) }
#unveiled.shows-test { clip-path: inset(0 100% 0 0) }

.rim { pointer-events: none }

.rim.shows-hidden {
  border-radius: 50%;
  background: radial-gradient(
    var(--around-sun),
    transparent calc(var(--reach) - 1.5px),
    var(--frost) calc(var(--reach) - 0.5px) calc(var(--reach) + 0.5px),
    transparent calc(var(--reach) + 1.5px)
  );
}

.seam {
  position: absolute;
  inset: 0 50%;
  border-left: 1px dashed #ffffff59;
}

@media (prefers-reduced-motion: no-preference) {
  #unveiled {
    clip-path: inset(0);
    transition: clip-path 0.6s;
  }

  #unveiled, .rim { animation: unveil 2.2s ease-in }
}

@keyframes unveil {
  from { --reach: 0% }
}

.captions {
  position: absolute;
  inset: -2rem 0 auto;
  display: flex;
  justify-content: space-between;
}

.captions p { display: grid }
.captions p + p { text-align: right }
.captions b { font: 1.1rem var(--font-heading) }
.captions small { color: var(--muted-foreground) }

.names {
  position: absolute;
  bottom: -1.5rem;
  left: 0;
  color: var(--muted-foreground);
}

/* A small dome has no corners to spare. */
@media (max-width: 46rem) {
  .captions { position: static; min-height: 3.75rem; align-items: start }
  .captions b { font-size: 1rem }
  .names { position: static; margin-top: 1rem }
}
