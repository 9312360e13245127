.steps { display: flex; gap: .75rem; margin: 0; padding: 0; list-style: none; font-size: .9rem }
.steps li { display: flex; align-items: center; gap: .5rem; margin: 0; color: var(--muted-foreground) }
.steps li:not(:last-child) { flex: auto }
.steps li:not(:last-child)::after { content: ""; flex: 1; border-top: 1px solid var(--border) }
.steps li[aria-current] { color: var(--foreground); font-weight: 600 }
.mark {
  display: grid;
  flex: none;
  place-items: center;
  width: 1.75rem;
  height: 1.75rem;
  border: 1px solid var(--border);
  border-radius: 50%;
}
.done .mark { border-color: var(--primary); color: var(--primary-text) }
[aria-current] .mark { border-color: var(--primary); background: var(--primary); color: var(--primary-foreground) }

@media (width < 40rem) {
  .steps li:not([aria-current]) .name { display: none }
}
