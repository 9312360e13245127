form { max-width: none }
.about h3 { margin: 0 }
.wishes { margin: 0; padding: 0; list-style: none }
.wishes li {
  display: grid;
  grid-template-columns: auto minmax(0, 1fr) minmax(0, 24rem);
  align-items: center;
  gap: .5rem 1.25rem;
  margin: 0;
  padding-block: .875rem;
  border-top: 1px solid var(--border);
}
.about { overflow-wrap: anywhere }
.dial { display: grid; grid-template-columns: minmax(0, 1fr) 4.25rem; align-items: center; gap: .25rem 1rem }
.dial :global(.field-error) { grid-column: 1 / -1 }
.dial :global(input) { width: 100%; scroll-margin-bottom: 10rem }
.dial .number { font-size: 1.1rem; text-align: center }
.wanted .number { border-color: var(--primary); color: var(--primary-text); font-weight: 700 }

/* The count stays in view however long the list is. */
.tally {
  position: sticky;
  bottom: .75rem;
  display: flex;
  flex-wrap: wrap;
  align-items: center;
  justify-content: end;
  gap: .75rem;
  padding: .875rem 1.25rem;
  box-shadow: 0 .25rem 1.5rem rgb(0 0 0 / .14);
}
.count { display: grid; flex: 1 1 16rem; gap: .375rem }
.count p { display: flex; flex-wrap: wrap; align-items: baseline; justify-content: space-between; column-gap: 1rem; max-width: none }
.count progress { width: 100% }
.count .over { --primary: var(--destructive) }

@media (width < 48rem) {
  .wishes li { grid-template-columns: auto minmax(0, 1fr); --picture-size: 3.5rem }
  .dial { grid-column: 1 / -1 }
  .tally button { flex: 1 }
}
