.offers { display: grid; grid-template-columns: repeat(auto-fill, minmax(min(100%, 26rem), 1fr)); align-items: start; gap: 1rem; margin: 0; padding: 0; list-style: none }
.record p { margin: 0; overflow-wrap: anywhere }
.part { --gap: .75rem; margin-top: 2rem }
