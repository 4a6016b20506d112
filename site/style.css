@import "stet/look";

@palette { color: #c81e6e; gray: warm }

:root {
  --font-heading: "Iowan Old Style", "Palatino Linotype", Palatino, Georgia, "Liberation Serif", serif;
  --rosa: #d81b76;
  --table: light-dark(#f4ede6, #1d1719);

  /* The album is printed on paper, so it keeps these colors in dark mode. */
  --paper: #fffdf9;
  --ink: #33222a;
  --faded-ink: #6f5f64;
}

body { background: var(--table) }

/* Each part and each group has one color, wherever it's shown. */
.part-mass { --tone: #966a0c }
.part-portraits { --tone: #17806f }
.part-waltz { --tone: #7053c1 }
.part-party { --tone: #c64a23 }
.group-quinceanera { --tone: var(--rosa) }
.group-parents { --tone: #3560bd }
.group-godparents { --tone: #9039a8 }
.group-family { --tone: #3c8a3f }
.group-friends { --tone: #c96a08 }
.group-guests { --tone: #7b7480 }

/* This puts a dot of that color before a name. */
.toned::before {
  content: "";
  display: inline-block;
  width: 0.6em;
  height: 0.6em;
  margin-inline-end: 0.45em;
  border-radius: 50%;
  background: var(--tone);
}

.contact-sheet {
  display: grid;
  grid-template-columns: repeat(auto-fill, minmax(6.5rem, 1fr));
  grid-auto-rows: 6.8rem;
  gap: 0.75rem;
  padding: 0.6rem;
  background: var(--paper);
}
