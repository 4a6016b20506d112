.app {
  display: grid;
  grid-template-columns: minmax(0, 1fr);
  gap: 1rem;
  padding: 2.9rem clamp(0.75rem, 2vw, 2rem) 3rem;
  background: url(/papel-picado.svg) top left / auto 2rem repeat-x;
}

.desk, main { display: grid; grid-template-columns: minmax(0, 1fr); gap: 0.9rem 1.5rem; align-items: start }

@media screen and (width >= 60rem) {
  .desk { grid-template-columns: 22.5rem minmax(0, 1fr) }
}

main { row-gap: 0.4rem }
.screen-bar { justify-content: space-between }

/* It's a little wider than the screens, to cover the shadows of the pages that pass under it. */
@media screen {
  .screen-head { position: sticky; top: 0; z-index: 5; margin-inline: -0.5rem; padding: 0 0.5rem 0.5rem; background: var(--table) }
}

.screen :global(*) { scroll-margin-block: var(--head-height) 3rem }

/* Here the controls come before the screens, so the tabs stay in view at the bottom instead. */
@media screen and (width < 60rem) {
  .app { padding-bottom: 4.5rem }
  .app :global(.toasts) { --toasts-inset: auto 1rem 3.5rem auto }

  .screen-tabs {
    position: fixed;
    inset: auto 0 0;
    width: auto;
    max-width: none;
    justify-content: space-evenly;
    gap: 0;
    border-top: 1px solid var(--border);
    background: var(--card);
  }
}

.listing {
  padding: 1rem 1.25rem;
  border: 1px solid var(--border);
  border-radius: 0.75rem;
  background: var(--background);
}
