.timing { color: var(--muted-foreground); white-space: nowrap }
.saving { display: grid; gap: .25rem; width: 8rem }
.bar { min-width: 2px; height: .5rem; border-radius: 2px; background: var(--primary-text) }
.planned { display: grid; justify-items: start }
