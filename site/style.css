@import "stet/look";

@palette { color: #f3c969; gray: cool }

:root {
  --font-heading: "Iowan Old Style", "Palatino Linotype", Palatino, Georgia, serif;
  --night: #080f1f;
  --panel: #111b31;
  --line: #ffffff1c;
  --frost: #f2f6ff;
  --gold: #f3c969;
  --plates: #7fd8ee;
  --columns: #f7a28b;
  --tumbling: #b9a6fb;
  --match: #8fe3ae;
}

/* The look's grays are moved toward the blue of the sky. */
main.dark {
  --background: var(--night);
  --card: var(--panel);
  --popover: var(--panel);
  --muted: #1d2a47;
  --secondary: #22314f;
  --accent: #2b3c60;
  --muted-foreground: #a5b3cf;
}

/* On a large screen, the controls grow with the dome. */
html { font-size: clamp(100%, min(2.05vh, 1.15vw), 150%) }

html, body, main { background: var(--night) }

main {
  container-type: inline-size;
  display: grid;
  grid-template-columns: 19.5rem minmax(0, 1fr) 19.5rem;
  align-items: start;
  gap: 1.25rem;
  max-width: 108rem;
  min-height: 100dvh;
  margin: auto;
  padding: 1rem 1.25rem;
}

h1 {
  font-size: 1.7rem;
  font-weight: 500;
}

h2 {
  margin: 0;
  font: 1.15rem var(--font-heading);
}

p { margin: 0 }

/* :where leaves the last word to those two parts' own sheets. */
:where(.album, #light-table) small {
  color: var(--muted-foreground);
  font: 0.75rem / 1.25 var(--font-sans);
}

input[type=range] { touch-action: pan-y pinch-zoom }

.kind-plates { color: var(--plates) }
.kind-columns { color: var(--columns) }
.kind-tumbling { color: var(--tumbling) }

.controls {
  display: grid;
  gap: 0.75rem;
}

/* In a short window, the stage is wider than its dome, which leaves room for the captions. */
.stage {
  --dome-width: calc(100dvh - 6rem);
  position: relative;
  align-self: center;
  justify-self: center;
  width: min(100%, max(var(--dome-width), 28rem));
}

.stage.studying { align-self: start; width: 100% }

/* Unlike `display: none`, this doesn't start the dome's animations over when it comes back. */
.studying .sky-view { position: absolute; inset: 0; overflow: hidden; visibility: hidden }

.panel {
  display: grid;
  gap: 0.6rem;
  padding: 0.8rem 1rem;
  border: 1px solid var(--line);
  border-radius: 0.75rem;
  background: var(--panel);
}

/* On a tablet, the photographs go under the controls. */
@media (max-width: 70rem) {
  main { grid-template-columns: 19.5rem minmax(0, 1fr) }
  .stage { position: sticky; top: 2.5rem; grid-area: 1 / 2 / span 2; align-self: start; margin-top: 1.5rem }
}

/* In a short window, the light table has to scroll, or its foot would stay out of reach. */
@media (max-height: 30rem) {
  .stage.studying { position: relative; top: 0 }
}

/* On a phone, it's all one column, with the sky near the top. */
@media (max-width: 46rem) {
  main { grid-template-columns: minmax(0, 1fr); gap: 0.75rem; padding-inline: 0.75rem }
  .controls { display: contents }
  .controls > header { order: -2 }
  .stage { --dome-width: 100%; position: relative; top: 0; grid-area: auto; order: -1; width: 100%; margin: 0 }
}

/* Large text on a phone. At the usual size, even a phone of 320 pixels leaves the page 18.5rem, so
   only larger text brings it under this width, and then its rows wrap. A query can't read a variable,
   so each sheet with such rows repeats this one. Change them together. */
@container (width < 17.5rem) {
  .panel { grid-template-columns: minmax(0, 1fr) }
}
