.saving { display: grid; gap: .25rem; width: 16rem; max-width: 100% }
.saving p { display: flex; justify-content: space-between; align-items: baseline; gap: .75rem; margin: 0 }
.saving small { color: var(--muted-foreground) }
.bar { min-width: 2px; height: .5rem; border-radius: 2px; background: var(--primary-text) }
