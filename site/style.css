@import "stet/look";

/* A quiet green on warm paper, with the headings of a family album. */
@palette { color: #3d6b57; gray: warm }

:root {
  --font-heading: "Iowan Old Style", "Palatino Linotype", Palatino, Georgia, serif;
  --font-size: 16px;
  --radius: .625rem;
  --spacing: 4.25px;
}

h2 { font-family: var(--font-heading); font-size: 1.35rem }

.account { display: flex; align-items: center; gap: .5rem; color: inherit; text-decoration: none }
.list > li { align-items: center }
@media print { .account, .account + button { display: none } }

.refusal { max-width: 36rem; margin: 3rem auto; padding-inline: 1rem; text-align: center }
.refusal h1 { font-size: 1.5rem }
.spread { justify-content: space-between }
.written { white-space: pre-line; overflow-wrap: anywhere }

/* A main column, with a narrower one beside it if there's a second child and room for it. */
.with-aside { display: grid; grid-template-columns: minmax(0, 1fr); align-items: start; gap: 1.5rem }

@media (width < 56rem) {
  .with-aside > .first-on-phone { order: -1 }
}

@media (width >= 56rem) {
  .with-aside:has(> :nth-child(2)) { grid-template-columns: minmax(0, 1fr) 23rem }
  .with-aside > form { position: sticky; top: 4.5rem }
}

.sign-in { width: 100%; margin-inline: auto }
.signed-out { visibility: hidden }
.sign-in-again { width: 26rem; border: 0; background: none; box-shadow: none }
.sign-in-again[open] { display: grid; gap: 1rem }
.sign-in-again > .row { order: -1 }
.sign-in-again::backdrop { background: var(--background) }
fieldset[name=code] { display: contents }
