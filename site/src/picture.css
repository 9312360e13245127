.picture {
  display: grid;
  flex: none;
  place-items: center;
  width: var(--picture-size, 4.5rem);
  height: var(--picture-size, 4.5rem);
  overflow: hidden;
  border-radius: var(--radius);
  background: color-mix(in oklab, var(--primary) 11%, var(--card));
  color: var(--primary-text);
}
.picture > :global(svg) { width: 42%; height: 42%; stroke-width: 1.5 }
.thumb { --picture-size: 2.75rem }
.small-photo { width: var(--picture-size, 4.5rem); height: var(--picture-size, 4.5rem); padding: 0; cursor: zoom-in; outline-offset: -2px }
.small-photo img { display: block; width: 100%; height: 100%; object-fit: cover }
.enlarged { width: 56rem }
.frame { height: min(65dvh, 90vw) }
