.ruler { position: relative; height: 1rem; font-size: .75rem; color: var(--muted-foreground) }
.ruler span { position: absolute; translate: -50%; font-variant-numeric: tabular-nums }

.track { position: relative; height: 2rem }
.track > span { position: absolute }
.past { inset-block: 0; left: 0; border-right: 2px solid var(--foreground); background: color-mix(in srgb, var(--foreground) 6%, transparent) }
.tick { inset-block: 0; border-left: 1px solid var(--border) }
.track > .delay { top: calc(50% - 2px) }
.track > .mark { top: 50%; translate: -50% -50% }

.delay { height: 4px; background: var(--alarm) }
.mark { width: .75rem; height: .75rem; border: 2px solid var(--primary-text); border-radius: 50%; background: var(--card) }
.mark.done { background: var(--primary-text) }

.legend { max-width: none; margin: 0; text-align: end; font-size: .8125rem; color: var(--muted-foreground) }
.legend span { margin-inline-start: 1.25rem }
.legend i { display: inline-block; margin-inline-end: .375rem; vertical-align: middle }
.legend .delay { width: 1.25rem }
