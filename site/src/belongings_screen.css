.belongings {
  display: grid;
  grid-template-columns: repeat(auto-fill, minmax(min(100%, 26rem), 1fr));
  gap: .75rem;
  margin: 0 0 1rem;
  padding: 0;
  list-style: none;
}
.belongings > li { margin: 0; padding: 0; --picture-size: 5.5rem }
.belonging { display: flex; align-items: start; gap: 1rem; padding: 1rem; border-radius: inherit }
.belongings :global(.uploads) { padding-inline: 1rem }
.about { display: grid; flex: 1; justify-items: start; gap: .25rem; min-width: 0; overflow-wrap: anywhere }
.about h3 { margin: 0 }
.about .badge { margin-top: .25rem; padding-block: .2rem; line-height: 1.3; white-space: normal }
.buttons { display: flex }

@media (width < 40rem) {
  .belongings > li { --picture-size: 4rem }
  .buttons { flex-direction: column }
}
