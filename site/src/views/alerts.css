.alerts { position: sticky; top: 0.5rem; z-index: 5; display: grid; gap: 0.4rem; max-height: 35dvh; overflow-y: auto }
.alerts:has(p) { border-radius: var(--radius); box-shadow: 0 2px 8px #0003 }
.alerts:not(:has(p)) { position: absolute }
.alert { display: flex; flex-wrap: wrap; gap: 0 1rem; justify-content: space-between; margin: 0; padding-block: 0.5rem }
