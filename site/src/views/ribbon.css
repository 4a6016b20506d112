.ribbon { position: relative; display: flex }

.band {
  container-type: inline-size;
  display: block;
  flex: none;
  min-width: 0;
  padding: 0;
  border: 0;
  border-radius: 0;
  background: var(--tone);
  color: white;
}

.band:first-of-type { border-start-start-radius: 0.6rem; border-end-start-radius: 0.6rem }
.band:last-of-type { border-start-end-radius: 0.6rem; border-end-end-radius: 0.6rem }
.miniatures { display: flex; gap: 0.25vw; padding: 0.6rem 0.7vw 0 }

.miniature {
  display: grid;
  flex: 1;
  grid-template-columns: 1fr 1fr;
  gap: 0.14vw;
  height: clamp(1.2rem, 2.2vw, 2.6rem);
  padding: 0.22vw;
  background: var(--paper);
}

.miniature > * { background: color-mix(in srgb, var(--tone) 42%, white) }

/* As on the real pages, an odd frame takes the whole top row, and two frames are stacked. */
.miniature > :first-child:is(:nth-last-child(odd), :nth-last-child(2)),
.miniature > :nth-child(2):last-child { grid-column: span 2 }

.caption {
  display: block;
  overflow: hidden;
  padding: 0.2rem 0 0.35rem;
  font-size: 0.82rem;
  text-align: center;
  white-space: nowrap;
}

.caption b { font: 700 1.05rem var(--font-heading) }
.amounts { margin-inline-start: 0.3rem }

@container (width < 12.5rem) {
  .amounts { display: none }
}

@container (width < 4rem) {
  .caption { visibility: hidden }
}

.handle { position: absolute; z-index: 1; inset-block: -0.25rem; width: 1.5rem; translate: -50%; cursor: ew-resize }

.handle::after {
  content: "";
  position: absolute;
  inset: 0 0.4rem;
  border-radius: 1rem;
  background: radial-gradient(var(--faded-ink) 1.2px, transparent 1.6px) center / 6px 7px no-repeat space content-box content-box, white;
  padding-block: 1.3rem;
  box-shadow: 0 1px 4px #0007;
}

.handle:hover::after, .handle.dragging::after { box-shadow: 0 0 0 2px var(--rosa) }
