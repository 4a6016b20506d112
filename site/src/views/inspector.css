.inspector { width: 34rem }
.stack { --gap: 0.7rem }
h2, h3, p { margin: 0; overflow-wrap: anywhere }
h3 { font: 600 0.875rem var(--font-sans) }
h3 span { font-weight: 400 }
.large { height: min(17rem, 32dvh) }
.people { font: italic 1.15rem var(--font-heading) }
.segmented { align-self: start }
.burst > :global([aria-current="true"]) { outline: 2px solid var(--rosa); outline-offset: 3px }
