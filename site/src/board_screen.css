.heading { display: grid; grid-template-columns: 1fr auto }
.clock { margin: 0; white-space: nowrap; font-size: 2rem; font-weight: 650; font-variant-numeric: tabular-nums; line-height: 1 }
.clock small { font-size: .875rem; font-weight: 400; color: var(--muted-foreground) }

.alert { max-width: none; margin-bottom: 1.25rem }

/* A group's heading has its rows' columns, so that the ruler lines up with their tracks. */
.due-list { --due-columns: 8.25rem minmax(0, 1fr) minmax(0, .8fr) 6.5rem; display: grid; gap: 1rem }
.due-list header { display: grid; grid-template-columns: var(--due-columns); align-items: end; gap: 1.5rem; margin: 0; padding-inline: calc(1rem + 5px) calc(1rem + 1px) }
.due-list section { display: grid; gap: .375rem; border: 0; padding: 0 }
.due-list h2 { grid-column: span 2; margin: 0; margin-inline-start: calc(-1rem - 5px); font-size: .9375rem }
.due-list ul { margin: 0; padding: 0; list-style: none; overflow: hidden; border: 1px solid var(--border); border-radius: var(--radius); background: var(--card) }

@media (max-width: 56rem) {
  .due-list header { grid-template-columns: 1fr; gap: .25rem }
  .due-list h2 { grid-column: auto }
  .clock { font-size: 1.5rem }
}
