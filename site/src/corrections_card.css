h3 { margin: 0 0 .375rem; color: var(--muted-foreground); font-size: .875rem; font-weight: 500 }
ul { margin: 0; padding-inline-start: 1.25rem; overflow-wrap: anywhere }
