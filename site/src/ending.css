.unveil {
  min-height: 2.5rem;
  border: 1px solid var(--gold);
  background: none;
  color: var(--gold);
}

.unveil:hover { background: #f3c9691f }

#result {
  gap: 0.9rem;
  outline: none;
}

#result h2 { font: 1.5rem var(--font-heading) }
.exact { color: var(--match) }

figure { margin: 0 }

figcaption {
  display: flex;
  justify-content: space-between;
  margin: 0 0 0.2rem;
  font-size: 0.85rem;
}

b { color: var(--foreground) }

.segmented { width: 100% }
.segmented button { flex: auto }

/* With large text on a phone (see style.css), the buttons' words and the recipes wrap. */
@container (width < 17.5rem) {
  .unveil { padding-block: 0.4rem; white-space: normal }
  figcaption { flex-direction: column }
  .segmented button { padding-inline: 0.3rem; white-space: normal }
}
