.fate-vanishes { --fate: light-dark(#b3202c, #ff9a9f) }
.fate-loses { --fate: light-dark(#8a5a00, #e9bd62) }
.fate-arrives { --fate: light-dark(#2b55b0, #9dbbff) }
.fate-gains { --fate: light-dark(#1c7038, #84d69c) }

.fates { display: grid; grid-template-columns: repeat(var(--columns, 1), minmax(0, 1fr)); gap: 0.75rem }

@media (width >= 32rem) { .fates { --columns: 2 } }
@media (width >= 85rem) { .fates { --columns: 4 } }

.fate { padding: 0.8rem 0.9rem; border: 1px solid var(--border); border-radius: 0.6rem; background: var(--card) }
.fate h2 { margin: 0 0 0.4rem; color: var(--fate); font-size: 1.2rem }
.fate ul, .fate p { margin: 0; padding: 0 }
.fate li { display: flex; justify-content: space-between; gap: 0.5rem; padding-block: 0.15rem }
.fate b { font-variant-numeric: tabular-nums; white-space: nowrap }
.moment-changes { margin-top: 0.75rem; overflow-wrap: anywhere }
.moment-changes ul { columns: 13rem; column-gap: 2.5rem }
.page-changes { --gap: 0.3rem 1.5rem; margin-block: 0.9rem }

.since { display: flex; flex-wrap: wrap; gap: 0.3rem; align-items: baseline; color: var(--muted-foreground); font-size: 0.85rem }

.since b {
  padding: 0.1rem 0.55rem;
  border-radius: 1rem;
  background: color-mix(in srgb, var(--fate) 12%, var(--card));
  color: var(--fate);
}
