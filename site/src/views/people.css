.bar { display: flex; overflow: hidden; width: 100%; min-width: 6rem; height: 0.75rem; border-radius: 0.2rem; background: var(--muted) }
.bar > * { background: var(--tone); transition: width 0.2s }
select { min-width: 8.5rem; min-height: 0; padding-block: 0.2rem }
