#viewer {
  display: grid;
  gap: 0.5rem;
  outline: none;
  scroll-margin-block: 0.5rem;
}

header {
  display: flex;
  align-items: center;
  justify-content: space-between;
  gap: 0.5rem;
}

h2 { display: grid }

small {
  color: var(--muted-foreground);
  font: 0.75rem / 1.25 var(--font-sans);
}

figure { margin: 0 }

figcaption {
  margin: 0.3rem 0 0;
  color: var(--foreground);
  font: 1.1rem var(--font-heading);
  text-align: center;
}

.print {
  display: block;
  width: min(100%, 100dvh - 13rem);
  margin-inline: auto;
  border-radius: 50%;
}

.segmented { width: 100% }
.segmented button { flex: 1 }
