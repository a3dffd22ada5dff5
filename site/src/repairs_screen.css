.saving { display: grid; gap: .25rem; width: 6rem }
.bar { min-width: 2px; height: .5rem; border-radius: 2px; background: var(--primary-text) }
.planned { display: grid; justify-items: start }
