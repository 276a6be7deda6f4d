@import "stet/look";

@palette { color: #d9430d; gray: cool }

:root {
  --stage-middle: light-dark(#ffffff, #566477);
  --stage-edge: light-dark(#dfe5ec, #222b39);
  --stage-dot: light-dark(#23364d22, #ffffff16);

  /* scene/picture.stet paints parts in these four colors. */
  --replaced: #ff5a1f;
  --chosen: #19c8f0;
  --twin: #b264f0;
  --current: #ffd91f;
  --twin-text: light-dark(#8334c4, #cf9bfa);
}

h3 {
  margin: 0 0 0.4rem;
  color: var(--muted-foreground);
  font-size: 0.75rem;
  font-weight: 650;
  letter-spacing: 0.06em;
  text-transform: uppercase;
}

/* A step's number, in the list and in the picture. */
.balloon {
  display: grid;
  flex: none;
  place-items: center;
  width: 1.55rem;
  height: 1.55rem;
  border: 1.5px solid var(--foreground);
  border-radius: 50%;
  background: var(--background);
  color: var(--foreground);
  font-size: 0.72rem;
  font-weight: 700;
}

.stacked-stage { height: min(62dvh, 115vw) }
.stacked-outline { margin: 0; padding: 0.5rem 1.1rem; border-block: 1px solid var(--border) }
.stacked-outline > div { height: 18rem; margin-inline: -0.6rem }

@media screen {
  .in-columns { display: grid; grid-template: auto minmax(0, 1fr) / minmax(0, 1fr); height: 100dvh }
}

/* On paper the picture goes above the lists, which run on over as many sheets as they need. */
@media print {
  .printout + main { display: none }
  main :has(.stage, .details) { display: block !important; width: auto !important; height: auto; overflow: visible }
  main > *:has(> * > .stage) > :not(:has(.stage, .details)), .stacked-outline { display: none }
}
