.due-row {
  display: grid;
  grid-template-columns: var(--due-columns);
  align-items: center;
  gap: .5rem 1.5rem;
  padding: .625rem 1rem;
  border-inline-start: 4px solid var(--tone, transparent);
}
.due-row + .due-row { border-top: 1px solid var(--border) }
.is-overdue { --tone: var(--alarm); background: color-mix(in srgb, var(--alarm) 7%, transparent) }
.is-due { --tone: var(--caution) }

.when { display: grid; font-variant-numeric: tabular-nums }
.when strong { font-size: 1.125rem }
.when span { font-size: .8125rem; color: var(--tone, var(--muted-foreground)) }
:is(.is-overdue, .is-due) .when span { font-weight: 600 }

.what { display: grid; overflow-wrap: anywhere }
.what :global(.tag) { margin-inline-end: .25rem }
.what p { margin: 0 }
.what small { color: var(--muted-foreground) }

.choices { display: grid; gap: .25rem }
.choices .link { justify-self: center; font-size: .8125rem }

@media (max-width: 56rem) {
  .due-row { grid-template-columns: 1fr auto }
  .what { grid-row: 2; grid-column: 1 / -1 }
  .timeline { grid-row: 3; grid-column: 1 / -1 }
}
