ol { display: grid; grid-template-columns: repeat(auto-fill, minmax(18rem, 1fr)); gap: 1rem; margin: 0; padding: 0; list-style: none }
li { display: grid; grid-template-columns: 1fr auto; align-content: start; justify-items: start; gap: .25rem 1rem; margin: 0; padding: .75rem 1rem }
small { grid-column: 1 / -1; color: var(--muted-foreground); overflow-wrap: anywhere }
