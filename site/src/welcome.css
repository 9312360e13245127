.welcome {
  display: grid;
  grid-template-columns: minmax(0, 32rem) minmax(0, 24rem);
  place-content: center;
  align-items: center;
  gap: 2.5rem 5rem;
  min-height: 100dvh;
  padding: 2rem 1.25rem;
}
.wordmark { display: flex; align-items: center; gap: .5rem; font-weight: 600; color: var(--primary-text) }
h1 { font-size: clamp(2.25rem, 5vw, 3.25rem); line-height: 1.1 }
.lead { font-size: 1.2rem; color: var(--muted-foreground) }
ol { display: grid; gap: .75rem; padding-inline-start: 1.5rem }
li::marker { font-family: var(--font-heading); color: var(--primary-text) }
.muted { text-align: center }

@media (width < 56rem) {
  .welcome { grid-template-columns: minmax(0, 32rem) }
}
