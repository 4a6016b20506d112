.app {
  display: grid;
  grid-template-columns: minmax(0, 1fr);
  gap: 1rem;
  padding: 2.9rem clamp(0.75rem, 2vw, 2rem) 3rem;
  background: url(/papel-picado.svg) top left / auto 2rem repeat-x;
}

.desk, main { display: grid; grid-template-columns: minmax(0, 1fr); gap: 0.9rem 1.5rem; align-items: start }

@media screen and (width >= 60rem) {
  .desk { grid-template-columns: 22.5rem minmax(0, 1fr) }
}

.screen-bar { justify-content: space-between }

.listing {
  padding: 1rem 1.25rem;
  border: 1px solid var(--border);
  border-radius: 0.75rem;
  background: var(--background);
}
