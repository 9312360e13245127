@import "stet/look";

/* A quiet green on warm paper, with the headings of a family album. */
@palette { color: #3d6b57; gray: warm }

:root {
  --font-heading: "Iowan Old Style", "Palatino Linotype", Palatino, Georgia, serif;
  --font-size: 16px;
  --radius: .625rem;
}

.account { display: flex; align-items: center; gap: .5rem; color: inherit; text-decoration: none }
.written { white-space: pre-line; overflow-wrap: anywhere }
.columns { align-items: start }

.sign-in { width: 100%; margin-inline: auto }
.signed-out { visibility: hidden }
.sign-in-again { width: 26rem; border: 0; background: none; box-shadow: none }
.sign-in-again[open] { display: grid; gap: 1rem }
.sign-in-again > .row { order: -1 }
.sign-in-again::backdrop { background: var(--background) }
fieldset[name=code] { display: contents }
