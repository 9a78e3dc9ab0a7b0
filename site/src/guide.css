header { display: block }

h1 { margin: 0 0 0.2rem }

.muted { font-size: 0.85rem }

.guide { width: min(36rem, 100vw - 2rem) }

h2 { font-size: 1.5rem; outline: none }

ul, ol {
  display: grid;
  gap: 0.5rem;
  margin: 0.9rem 0;
}

ul { padding: 0 }

li { margin: 0 }

ul li {
  display: grid;
  grid-template-columns: 2.75rem 1fr;
  align-items: center;
  gap: 0.9rem;
}
