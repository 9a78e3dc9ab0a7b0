#light-table, #viewer {
  display: grid;
  gap: 0.5rem;
}

#viewer {
  outline: none;
  scroll-margin-block: 0.5rem;
}

header {
  display: flex;
  align-items: center;
  justify-content: space-between;
  gap: 0.5rem;
}

h2 { display: grid }

p { grid-column: 1 / -1; text-align: center }

figure { margin: 0 }

figcaption {
  display: flex;
  align-items: center;
  justify-content: center;
  gap: 0.4rem;
  margin: 0.3rem 0 0;
  color: var(--foreground);
  font: 1.1rem var(--font-heading);
  white-space: nowrap;
}

/* This adds no height, or the buttons under it would jump at every blink. */
figcaption small { margin-block: -1rem; line-height: 1; text-align: left }

.print {
  display: block;
  width: min(100%, 6rem);
  margin-inline: auto;
  border-radius: 50%;
  box-shadow: 0 0 0 1px var(--line);
}

/* The whole table fits the window, unless that would leave the print small. */
.mount {
  position: relative;
  width: min(100%, max(100dvh - 28rem, 19rem));
  margin-inline: auto;
}

#large-print { width: 100% }

/* Its dark edges let it show against a bright arc. */
#ring {
  position: absolute;
  inset: calc(25% - 0.5px);
  border: 1px solid var(--frost);
  border-radius: 50%;
  box-shadow: 0 0 0 1px #0a153080, inset 0 0 0 1px #0a153080;
  pointer-events: none;
  forced-color-adjust: none;
}

.choices { display: flex; flex-wrap: wrap; justify-content: center; gap: 0.5rem 0.75rem }
.choices label { gap: 0.4rem }
.segmented { flex: 1 }
.segmented button { flex: 1; padding-inline: 0.4rem }

label {
  display: flex;
  align-items: center;
  gap: 0.75rem;
}

input[type=range] { flex: 1; min-width: 0 }

output {
  width: 4.5rem;
  padding: 0;
  color: var(--gold);
  text-align: right;
}

ul {
  display: grid;
  grid-template-columns: repeat(3, minmax(0, 1fr));
  gap: 0.5rem;
  margin: 0;
  padding: 0;
}

li {
  display: grid;
  justify-items: center;
  gap: 0.2rem;
  margin: 0;
  font-size: 0.85rem;
}

/* Where there's room, the small prints stand beside the large one. */
@media (min-width: 76rem) {
  #light-table { grid-template-columns: minmax(0, 1fr) 7.5rem; column-gap: 1rem }
  .mount { width: min(100%, max(100dvh - 15rem, 19rem)) }
  ul { grid-area: 1 / 2 / span 2; grid-template-columns: 1fr; align-content: space-evenly }
}

/* On a phone, the mixer itself is out of sight. */
.near-mixer { display: none; text-align: center }

@media (max-width: 46rem), (max-height: 30rem) {
  .near-mixer { display: grid }
  .mount { width: min(100%, 100dvh - 16.5rem) }
}

/* When it's on its side, the controls stand beside the print. */
@media (max-height: 30rem) and (orientation: landscape) {
  #viewer {
    grid-template-columns: min(50%, 100dvh - 3.5rem) minmax(0, 1fr);
    align-items: center;
    column-gap: 1rem;
  }

  header { flex-wrap: wrap }
  figure { grid-area: 1 / 1 / span 3 }
  .mount { width: 100% }
}

/* With large text on a phone (see style.css), the header, the slider and the caption wrap. */
@container (width < 17.5rem) {
  #light-table, #viewer { grid-template-columns: minmax(0, 1fr) }
  header, label { flex-wrap: wrap }
  input[type=range] { flex-basis: 100%; order: 1 }
  output { margin-left: auto }
  figcaption { flex-direction: column; justify-content: start; gap: 0; min-height: 2.3rem }
  figcaption small { margin-block: 0 }
  br { display: none }
}
