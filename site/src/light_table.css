#light-table, #viewer {
  display: grid;
  gap: 0.5rem;
}

#viewer {
  outline: none;
  scroll-margin-block: 0.5rem;
}

header {
  display: flex;
  align-items: center;
  justify-content: space-between;
  gap: 0.5rem;
}

h2 { display: grid }

small {
  color: var(--muted-foreground);
  font: 0.75rem / 1.25 var(--font-sans);
}

p { grid-column: 1 / -1; text-align: center }

figure { margin: 0 }

figcaption {
  margin: 0.3rem 0 0;
  color: var(--foreground);
  font: 1.1rem var(--font-heading);
  text-align: center;
}

.print {
  display: block;
  width: min(100%, 6rem);
  margin-inline: auto;
  border-radius: 50%;
  box-shadow: 0 0 0 1px var(--line);
}

/* The whole table fits the window, unless that would leave the print small. */
#large-print { width: min(100%, max(100dvh - 28rem, 19rem)) }

.segmented { width: 100% }
.segmented button { flex: 1 }

label {
  display: flex;
  align-items: center;
  gap: 0.75rem;
}

input { flex: 1; min-width: 0 }

output {
  width: 4.5rem;
  padding: 0;
  color: var(--gold);
  text-align: right;
}

ul {
  display: grid;
  grid-template-columns: repeat(3, minmax(0, 1fr));
  gap: 0.5rem;
  margin: 0;
  padding: 0;
}

li {
  display: grid;
  justify-items: center;
  gap: 0.2rem;
  margin: 0;
  font-size: 0.85rem;
}

/* Where there's room, the small prints stand beside the large one. */
@media (min-width: 76rem) {
  #light-table { grid-template-columns: minmax(0, 1fr) 7.5rem; column-gap: 1rem }
  #large-print { width: min(100%, max(100dvh - 15rem, 19rem)) }
  ul { grid-area: 1 / 2 / span 2; grid-template-columns: 1fr; align-content: space-evenly }
}

/* On a phone, the mixer itself is out of sight. */
.near-mixer { display: none; text-align: center }

@media (max-width: 46rem), (max-height: 30rem) {
  .near-mixer { display: grid }
  #large-print { width: min(100%, 100dvh - 16.5rem) }
}

/* When it's on its side, the controls stand beside the print. */
@media (max-height: 30rem) and (orientation: landscape) {
  #viewer {
    grid-template-columns: min(50%, 100dvh - 3.5rem) minmax(0, 1fr);
    align-items: center;
    column-gap: 1rem;
  }

  header { flex-wrap: wrap }
  figure { grid-area: 1 / 1 / span 3 }
  #large-print { width: 100% }
}
