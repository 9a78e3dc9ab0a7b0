.ways {
  display: flex;
  flex-wrap: wrap;
  justify-content: center;
  gap: 0.25rem;
}

.ways button { padding-inline: 0.5rem }

/* On a phone, this is all that's in sight of a new note. */
.written { box-shadow: inset 0 0 0 1px var(--gold); color: var(--gold) }

ul {
  display: grid;
  margin: 0;
  padding: 0;
  outline: none;
}

/* An empty list takes up none of its panel. */
ul:not(:has(li)) { margin-top: -0.6rem }

li {
  display: flex;
  align-items: center;
  justify-content: space-between;
  margin: 0;
  border-top: 1px solid var(--line);
  font-size: 0.85rem;
}

b { padding-block: 0.25rem; font-weight: 500 }
.right { color: var(--match) }
.wrong { color: var(--gold) }

@media (forced-colors: active) {
  .written { text-decoration: underline }
}
