.choice { display: grid; grid-template-columns: auto minmax(0, 1fr); align-items: start; gap: .625rem }
.what { display: grid; overflow-wrap: anywhere }
.what small { color: var(--muted-foreground) }
