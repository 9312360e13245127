.offer { --gap: .75rem; margin: 0; overflow-wrap: anywhere }
.terms { overflow-wrap: anywhere }
h3 { flex: 1 1 8rem; margin: 0; font-weight: 600 }
h4 { margin: 0; color: var(--muted-foreground); font-size: .875rem; font-weight: 500 }
.sides { display: grid; grid-template-columns: repeat(auto-fit, minmax(min(100%, 12rem), 1fr)); gap: .75rem 1.5rem }

@media (width < 40rem) {
  .answers button { flex: 1; min-height: 2.75rem }
}
