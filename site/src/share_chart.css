.chart { display: grid; grid-template-columns: fit-content(28%) minmax(0, 1fr) auto; align-items: center; gap: .75rem 1rem }
.who { overflow-wrap: anywhere }
.number { text-align: end }
.bar { position: relative; display: flex; height: 2.25rem }
.piece {
  display: flex;
  flex: none;
  align-items: center;
  border-radius: .3rem;
  box-shadow: inset 0 0 0 1px var(--card);
  background: color-mix(in oklab, var(--foreground) 15%, var(--card));
  font-size: .8rem;
  print-color-adjust: exact;
}
.piece span { overflow: hidden; padding-inline: .5rem; text-overflow: ellipsis; white-space: nowrap }
.yours { background: var(--primary); color: var(--primary-foreground) }
.set-aside {
  --stripe: color-mix(in oklab, goldenrod 32%, var(--card));
  --ground: color-mix(in oklab, goldenrod 14%, var(--card));
  background: repeating-linear-gradient(135deg, var(--stripe) 0 5px, var(--ground) 5px 10px);
}
.own-line { position: absolute; inset-block: -.375rem; border-inline-start: 2px dashed var(--primary) }

.legend { display: flex; flex-wrap: wrap; gap: .25rem 1.25rem; margin: 0; padding: 0; color: var(--muted-foreground); font-size: .875rem }
.legend li { display: flex; align-items: center; gap: .375rem; margin: 0 }
.legend i { width: 1.1rem; height: 1.1rem }

@media (width < 40rem) {
  .chart { column-gap: .5rem; font-size: .9rem }
  .piece span { display: none }
}
