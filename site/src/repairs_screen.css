.saving { display: grid; gap: .25rem; width: min(16rem, 55vw) }
.saving p { display: flex; flex-wrap: wrap; justify-content: space-between; align-items: baseline; gap: 0 .75rem; margin: 0 }
.saving small { color: var(--muted-foreground) }
.bar { min-width: 2px; height: .5rem; border-radius: 2px; background: var(--primary-text) }
