header { display: flex; flex-wrap: wrap; gap: 0.5rem 1.25rem; align-items: last baseline }
hgroup { min-width: 0 }
h1, p { margin: 0 }
h1 { font-size: 2.3rem; font-style: italic; font-weight: 500; line-height: 1.1; overflow-wrap: anywhere }
.summary { color: var(--muted-foreground) }
.buttons { --gap: 0.4rem; margin-inline-start: auto; align-self: end }

.brand-name {
  color: var(--primary-text);
  font-size: 0.72rem;
  font-weight: 700;
  letter-spacing: 0.12em;
  text-transform: uppercase;
}

button:not(.primary, .ghost, :hover) { background: var(--card); box-shadow: inset 0 0 0 1px var(--border) }

@media (width < 36rem) {
  .buttons { width: 100% }
  .primary { flex: 1 }
}
