.clock { font-size: 2rem; font-weight: 650; font-variant-numeric: tabular-nums; line-height: 1 }
.clock small { font-size: .875rem; font-weight: 400; color: var(--muted-foreground) }

.due-list { display: grid; gap: 1.25rem }
.due-list section { display: grid; gap: .5rem; border: 0; padding: 0 }
.due-list h2 { font-size: .9375rem }
.due-list ul { margin: 0; padding: 0; list-style: none; overflow: hidden; border: 1px solid var(--border); border-radius: var(--radius); background: var(--card) }
