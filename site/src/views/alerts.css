.alerts { display: grid; gap: 0.25rem; overflow-y: auto }
.alerts:has(p) { margin-top: 0.4rem }
.alert { display: flex; flex-wrap: wrap; gap: 0 1rem; justify-content: space-between; margin: 0; padding-block: 0.4rem; overflow-wrap: anywhere }
.warning-count { margin: 0.15rem 0 -0.3rem; font-size: 0.75rem; text-align: end }

@media screen {
  .alerts { max-height: min(6rem, 20dvh) }
}
