.spreads {
  display: grid;
  grid-template-columns: repeat(auto-fill, minmax(min(100%, 28rem), 1fr));
  gap: 1.5rem;
}

.spread {
  display: grid;
  grid-template-columns: repeat(2, minmax(0, 1fr));
  box-shadow: 0 1px 0 #e3d9cd, 0 3px 0 var(--paper), 0 4px 0 #d8ccbe, 0 10px 18px -6px #3a1d2850;
  break-inside: avoid;
}

.leaf { padding: 0.75rem 0.75rem 0.3rem; background: var(--paper) }
.leaf:first-child { box-shadow: inset -14px 0 12px -12px #3a1d2838 }
.leaf:last-child { box-shadow: inset 14px 0 12px -12px #3a1d2828 }

.frames {
  display: grid;
  grid-template-columns: repeat(var(--columns, 1), minmax(0, 1fr));
  grid-auto-rows: minmax(0, 1fr);
  gap: 0.4rem;
  aspect-ratio: 1;
}

/* Pages that are out of sight aren't laid out, which keeps a drag smooth. */
.frames:not(.crowded) { contain: size; content-visibility: auto; overflow-clip-margin: 0.4rem }

@media (width < 32rem) {
  .frames { aspect-ratio: 2 / 3 }
}

.frames-3, .frames-4, .frames-5, .frames-6 { --columns: 2 }
.frames-3 > :global(:first-child), .frames-5 > :global(:first-child) { grid-column: span 2 }
.crowded { --columns: 3; grid-auto-rows: 6rem; aspect-ratio: auto }

@media (width < 32rem) {
  .crowded { --columns: 2 }
}

.blank {
  display: grid;
  place-items: center;
  margin: 0;
  border: 1px dashed #cbbdb0;
  color: var(--faded-ink);
  font-size: 0.8rem;
}

.folio {
  margin: 0.35rem 0 0;
  color: var(--tone);
  font: italic 0.8rem var(--font-heading);
}

.leaf:last-child .folio { text-align: end }
