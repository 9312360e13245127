.needs { display: grid; gap: .75rem; margin: 0; padding: 0; list-style: none }
.needs li { display: flex; gap: .75rem; margin: 0 }
.needs :global(svg) { flex: none; width: 1.4rem; height: 1.4rem }
.needs small { display: block; color: var(--muted-foreground) }
.due { align-items: end }
