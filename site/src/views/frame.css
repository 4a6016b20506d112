.frame {
  container-type: inline-size;
  position: relative;
  display: grid;
  grid-template: minmax(0, 1fr) auto auto / minmax(0, 1fr);
  gap: 0;
  align-items: stretch;
  min-height: 0;
  padding: 0;
  border-radius: 0;
  color: var(--ink);
  font-size: 0.69rem;
  line-height: 1.25;
  text-align: start;
}

.frame:hover .picture { box-shadow: 0 0 0 2px var(--rosa) }
.picture { overflow: hidden; margin-bottom: 2px }
.facts { display: flex; gap: 0.5em; white-space: nowrap }
.shot-name { overflow: hidden; text-overflow: ellipsis; white-space: nowrap }
.time, .who { color: var(--faded-ink) }
.stars { margin-inline-start: auto; color: #8a5a00 }

.seal {
  position: absolute;
  inset: 4px 4px auto auto;
  display: grid;
  place-items: center;
  width: 1.3rem;
  height: 1.3rem;
  border-radius: 50%;
  background: var(--ink);
  color: white;
}

.seal.essential { background: var(--rosa) }

@container (width < 7.2rem) {
  .time { display: none }
}

@container (width < 5rem) {
  .who { font-size: 0.6rem }
}

/* A letter is about half an em wide. A caption that's wider after all wraps, and is never cut off. */
.who { overflow-wrap: anywhere; white-space: normal }
.more { display: inline-block }
:where(.who > :not(.from-0)) { display: none }
@container (width >= 8em) { .from-16 { display: inline } .until-16 { display: none } }
@container (width >= 9.5em) { .from-19 { display: inline } .until-19 { display: none } }
@container (width >= 11em) { .from-22 { display: inline } .until-22 { display: none } }
@container (width >= 13em) { .from-26 { display: inline } .until-26 { display: none } }
@container (width >= 15em) { .from-30 { display: inline } .until-30 { display: none } }
@container (width >= 17em) { .from-34 { display: inline } .until-34 { display: none } }
@container (width >= 19.5em) { .from-39 { display: inline } .until-39 { display: none } }
@container (width >= 23em) { .from-46 { display: inline } .until-46 { display: none } }
@container (width >= 28em) { .from-56 { display: inline } .until-56 { display: none } }
@container (width >= 34em) { .from-68 { display: inline } .until-68 { display: none } }

/* A shot that has just been chosen develops like a print, which shows what a change did. */
@media (prefers-reduced-motion: no-preference) {
  .picture { animation: develop 0.5s ease-out }
}

@keyframes develop {
  from { opacity: 0.25 }
}
