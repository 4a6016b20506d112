.alerts { display: grid; gap: 0.25rem; overflow-y: auto }
.alerts:has(p) { margin-top: 0.4rem }
.alert { display: flex; flex-wrap: wrap; gap: 0 1rem; justify-content: space-between; margin: 0; padding-block: 0.4rem; overflow-wrap: anywhere }
.warning-count { margin: 0.15rem 0 -0.3rem; font-size: 0.75rem; text-align: end }

/* The box and each warning are a whole number of lines high, and scrolling stops at a warning, so
   the box's edges fall between lines. An outline parts the warnings, since it takes up no room. */
@media screen {
  .alerts { --line: 1.875rem; gap: 0; max-height: round(down, min(6rem, 20dvh), var(--line)); scroll-snap-type: y mandatory }
  .alert { padding-block: 0; border-block-width: 0; line-height: var(--line); outline: 2px solid var(--table); outline-offset: -2px; scroll-snap-align: start }
  .alert button { height: auto; min-height: 0; padding-block: 0; border-block-width: 0; line-height: inherit }
}

@media screen and (width < 60rem) {
  .alerts { --line: 1.5rem }
}
