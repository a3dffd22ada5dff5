.timing { color: var(--muted-foreground) }
