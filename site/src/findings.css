.findings {
  display: grid;
  justify-items: start;
  gap: .375rem;
  margin-bottom: 1.25rem;
  padding: .75rem 1rem;
  border: 1px solid color-mix(in srgb, var(--caution) 45%, transparent);
  border-radius: var(--radius);
  background: color-mix(in srgb, #fbbf24 11%, var(--card));
}
h2 { display: flex; align-items: center; gap: .5rem; margin: 0; font-size: .9375rem; color: var(--caution) }
ul { margin: 0; padding: 0; list-style: none; overflow-wrap: anywhere }
small { margin-inline-start: .5rem; color: var(--muted-foreground) }
