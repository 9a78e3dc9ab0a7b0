.divider { accent-color: var(--columns) }

/* The thumbs' inner edges then line up with the gaps between crystals. */
.row-of-shares { margin: 0 16px }

.kinds {
  display: flex;
  justify-content: space-between;
  margin: 0;
  padding: 0;
  list-style: none;
}

li {
  display: grid;
  margin: 0;
  justify-items: center;
  font-size: 0.8rem;
}

b {
  font-size: 1.35rem;
  line-height: 1.1;
}

/* With large text on a phone (see style.css), the kinds share the row evenly. */
@container (width < 17.5rem) {
  .kinds { gap: 0.5rem; align-items: start }
  li { flex: 1; text-align: center }
}
