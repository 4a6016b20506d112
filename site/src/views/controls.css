.controls {
  display: grid;
  gap: 1.1rem;
  padding: 1rem 1.1rem;
  border: 1px solid var(--border);
  border-radius: 0.75rem;
  background: var(--card);
  font-size: 0.875rem;
}

@media (width >= 60rem) {
  .controls { position: sticky; top: 1rem; max-height: calc(100dvh - 2rem); overflow-y: auto }
}

section { display: grid; grid-template-columns: minmax(0, 1fr); gap: 0.3rem }
h2, p { margin: 0 }
h2 { font-size: 1.2rem }
.hint { color: var(--muted-foreground); font-size: 0.8rem }

.line {
  display: grid;
  grid-template-columns: 6.6rem minmax(0, 1fr) 1.2rem;
  gap: 0.45rem;
  align-items: center;
}

.share { grid-template-columns: 4.7rem minmax(0, 1fr) 1.2rem 6.4rem }
.line b { text-align: end; font-variant-numeric: tabular-nums }

/* The browser's own slider can take its part's or its group's color. */
input[type="range"] {
  all: revert;
  --color: var(--tone, var(--rosa));
  width: 100%;
  height: 1.5rem;
  margin: 0;
  accent-color: light-dark(var(--color), color-mix(in srgb, var(--color) 60%, white));
}

input::-webkit-slider-runnable-track, input::-webkit-slider-thumb { all: revert }
input::-moz-range-track, input::-moz-range-progress, input::-moz-range-thumb { all: revert }

select { height: 1.8rem; min-height: 0; padding-block: 0; padding-inline: 0.45rem 1.6rem; font-size: 0.78rem; align-items: center }
