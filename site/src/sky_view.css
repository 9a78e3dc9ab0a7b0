.dome {
  position: relative;
  max-width: var(--dome-width);
  margin-inline: auto;
  aspect-ratio: 1;
  border-radius: 50%;
  background: radial-gradient(circle at 50% 80%, #2b4a7c, #14254a 70%);
  cursor: crosshair;
  user-select: none;
}

canvas {
  display: block;
  width: 100%;
  border-radius: 50%;
}

/* The two skies fade as one picture, or one would show through the other. */
.skies { transition: opacity 0.3s }
.waiting .skies { opacity: 0.3 }

.progress {
  position: absolute;
  inset: 0;
  display: grid;
  place-content: center;
  justify-items: center;
  gap: 0.75rem;
}

.unveiled { cursor: default }

#unveiled {
  position: absolute;
  inset: 0;
}

/* These have to win over the unveiling too, or the captions and the exposure would be wrong. */
#unveiled.shows-halves { clip-path: inset(0 50% 0 0) !important; filter: none !important }
#unveiled.shows-test { clip-path: inset(0 100% 0 0) !important }

.seam {
  position: absolute;
  inset: 0 50%;
  border-left: 1px dashed #ffffff59;
}

@media (prefers-reduced-motion: no-preference) {
  #unveiled {
    clip-path: inset(0);
    transition: clip-path 0.6s;
    animation: unveil 2.2s ease-in;
  }
}

@keyframes unveil {
  from { clip-path: circle(0 at 50% var(--sun)); filter: brightness(2.2) }
  to { clip-path: circle(100% at 50% var(--sun)) }
}

.captions {
  position: absolute;
  inset: -2rem 0 auto;
  display: flex;
  justify-content: space-between;
}

.captions p { display: grid }
.captions p + p { text-align: right }
.captions b { font: 1.1rem var(--font-heading) }
.captions small { color: var(--muted-foreground) }

.names {
  position: absolute;
  bottom: -1.5rem;
  left: 0;
  color: var(--muted-foreground);
}

/* A small dome has no corners to spare. */
@media (max-width: 46rem) {
  .captions { position: static; min-height: 3.75rem; align-items: start }
  .captions b { font-size: 1rem }
  .names { position: static; margin-top: 1rem }
}
