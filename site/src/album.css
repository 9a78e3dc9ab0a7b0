.album {
  --print: clamp(3.75rem, (100dvh - 15.5rem) / 6 - 0.5rem, 5rem);
  gap: 0.25rem;
  padding-inline: 0.5rem;
}

h2 {
  display: flex;
  align-items: baseline;
  justify-content: space-between;
  padding-inline: 0.5rem;
}

ol, li {
  margin: 0;
  padding: 0;
  list-style: none;
}

.headings, .exposure {
  display: grid;
  grid-template-columns: var(--print) var(--print) 1fr;
  align-items: center;
  gap: 0.3rem;
  padding: 0.25rem 0.4rem;
}

.headings {
  padding-block: 0;
  color: var(--muted-foreground);
  font-size: 0.75rem;
  text-align: center;
}

.exposure {
  position: relative;
  width: 100%;
  border-radius: 0.5rem;
}

.exposure:enabled:hover { background: #ffffff0f }

/* One button can't hold another, so this one lies over the row's corner. */
li { position: relative }

.study {
  position: absolute;
  top: calc(50% - 2.35rem);
  right: 0.25rem;
  min-height: 1.5rem;
  padding: 0 0.35rem;
  font-size: 0.75rem;
}

.tag {
  position: absolute;
  z-index: 1;
  top: 0.25rem;
  left: 0.3rem;
  width: 1.15rem;
  border-radius: 50%;
  background: var(--frost);
  color: var(--night);
  font-size: 0.75rem;
  font-weight: 700;
  line-height: 1.15rem;
  text-align: center;
}

.print {
  display: grid;
  place-content: center;
  width: var(--print);
  height: var(--print);
  border-radius: 50%;
}

canvas { background: var(--night) }

.unused .print {
  border: 1px dashed #ffffff30;
  color: var(--muted-foreground);
}

.readings, .unused small {
  display: grid;
  gap: 0.1rem;
  padding-left: 0.3rem;
  text-align: left;
}

.meter {
  display: grid;
  grid-template-columns: 2.6rem repeat(8, 1fr);
  align-items: center;
  gap: 2px;
}

i {
  height: 0.6rem;
  border-radius: 1px;
  background: #ffffff1a;
}

.lit { background: #dce8ff }
.when { padding-right: 2.5rem; color: var(--foreground); line-height: 1.5rem }
.verdict { color: var(--gold) }
.verdict.agrees { color: var(--match) }

@media (prefers-reduced-motion: no-preference) {
  canvas { animation: develop 0.9s ease-out }
}

@keyframes develop {
  from { filter: brightness(4) blur(3px) }
}

#candidates {
  font-size: 0.85rem;
  text-align: center;
}

#candidates span { display: inline-block }

/* In one column, a single empty place is enough. */
@media (max-width: 70rem) {
  li:has(.unused) + li { display: none }
}

@media (forced-colors: active) {
  i { border: 1px solid ButtonText; background: ButtonFace }
  .lit { background: ButtonText }
}

/* With large text on a phone (see style.css), the meters go under the prints. */
@container (width < 17.5rem) {
  .readings, .unused small { grid-column: 1 / -1 }
  .headings span:last-child { display: none }
  .study { top: 1rem }
}
