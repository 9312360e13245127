.shares { display: grid; grid-template-columns: repeat(auto-fill, minmax(min(100%, 19rem), 1fr)); align-items: start; gap: 1rem }
.share { --gap: .75rem; overflow-wrap: anywhere; break-inside: avoid }
.share h3 { flex: 1; margin: 0 }
.summary h2 { text-wrap: pretty }
.own { border-color: var(--primary); box-shadow: 0 0 0 1px var(--primary) }
.verdict { display: grid; gap: .25rem; padding-top: .75rem; border-top: 1px solid var(--border) }
