/* With the usual gaps, the nine columns wouldn't fit a laptop's screen. */
.in-pane :global(:is(th, td):not(:first-child)) { padding-inline: 0.5rem }
