label { gap: 0.15rem }

.setting {
  display: flex;
  justify-content: space-between;
  font-weight: 500;
}

output {
  padding: 0;
  color: var(--gold);
}

.buttons {
  display: flex;
  gap: 0.5rem;
}

.primary { flex: 1 }

/* There's room for three lines, so that the controls below don't jump. */
#advice {
  min-height: 3lh;
  color: var(--muted-foreground);
  font-size: 0.8rem;
}

.hint { color: var(--match) }
.warning { color: var(--gold) }

/* With large text on a phone (see style.css), the buttons wrap. */
@container (width < 17.5rem) {
  .buttons { flex-wrap: wrap }
  .buttons button { flex: auto; white-space: normal }
}
