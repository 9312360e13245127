.explanation { width: 40rem }
.explanation .stack { --gap: .75rem }
ol, ul { display: grid; gap: .5rem; margin: 0; padding-inline-start: 1.5rem }
li, h3 { margin: 0 }
