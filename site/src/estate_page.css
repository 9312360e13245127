h1 { overflow-wrap: anywhere }
.sections { display: flex; gap: 1.75rem; margin-bottom: 1.5rem; box-shadow: inset 0 -1px var(--border) }
.sections a {
  padding-block: .625rem;
  border-bottom: 2px solid transparent;
  color: var(--muted-foreground);
  font-weight: 500;
  text-decoration: none;
  white-space: nowrap;
  outline-offset: -2px;
}
.sections a:hover { color: var(--foreground) }
.sections a[aria-current] { border-color: var(--primary); color: var(--foreground) }

@media (width < 40rem) {
  .sections { gap: 0 .75rem; flex-wrap: wrap; font-size: .825rem }
  .sections:has(> :nth-child(6)) { display: grid; grid-template-columns: repeat(3, 1fr); font-size: .9rem; text-align: center }
}
