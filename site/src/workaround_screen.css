.facts { display: flex; flex-wrap: wrap; gap: 1rem 3rem }
.facts > div:first-child { flex: 1 1 18rem }
.facts dt { font-size: .8125rem; font-weight: 400; color: var(--muted-foreground) }
.facts dd { margin: 0; white-space: pre-line; overflow-wrap: anywhere }
