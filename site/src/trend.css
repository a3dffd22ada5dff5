.trend { display: grid; grid-auto-flow: column; grid-auto-columns: minmax(0, 1fr); gap: .25rem; margin: 0; padding: 0; list-style: none }
li { margin: 0 }
a { display: grid; padding: .25rem .375rem; border-radius: var(--radius); color: var(--muted-foreground); font-size: .75rem; text-align: center; text-decoration: none; white-space: nowrap }
a:hover, a[aria-current] { background: var(--muted); color: var(--foreground) }
a[aria-current] { font-weight: 650 }

.plot { display: flex; flex-direction: column; justify-content: end; height: 8rem; margin-bottom: .25rem; border-bottom: 1px solid var(--muted-foreground) }
.amount { font-variant-numeric: tabular-nums }
.done { background: var(--primary-text); print-color-adjust: exact }
a:not([aria-current]) .done { opacity: .55 }
.to-come { border: 1.5px dashed var(--primary-text); border-bottom: 0 }

@media (max-width: 48rem) {
  a { padding-inline: .125rem }
}
