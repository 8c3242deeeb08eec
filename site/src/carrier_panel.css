.carriers { display: grid; grid-template-columns: minmax(0, 1fr); gap: 1rem; }

@container (width > 44rem) {
  .carriers { grid-template-columns: repeat(3, minmax(0, 1fr)); }
}

/* The panels share their rows, so that like parts line up across them. */
article {
  display: grid;
  grid-row: span 4;
  grid-template: subgrid / minmax(0, 1fr);
  gap: 0;
}

article > * { padding: 0.9rem 1rem; }
article > * + * { border-top: 1px dashed var(--rule); }
.cheapest { border-color: var(--saving); box-shadow: 0 0 0 1px var(--saving); }

header { display: flex; flex-wrap: wrap; gap: 0.5rem 0.6rem; align-items: center; align-content: start; }
footer { display: flex; gap: 0.6rem; align-items: center; }
.name { flex: 1; line-height: 1.2; }
h2 { margin: 0; color: var(--carrier); font: 700 1rem/1.2 var(--font-sans); }
h3.eyebrow { margin-bottom: 0.7rem; }

.logo {
  display: grid;
  place-items: center;
  width: 2.3rem;
  height: 2.3rem;
  border-radius: 50%;
  background: var(--carrier);
  color: var(--paper);
  font-size: 1.3rem;
}

.standing { display: flex; gap: 0.6rem; align-items: center; width: 100%; margin: 0; }
.standing strong { font: 700 1.8rem/1.2 var(--font-heading); font-variant-numeric: lining-nums; }
.own-trim { width: 100%; margin: -0.3rem 0 0; color: var(--muted-foreground); font-size: 0.8rem; }
.own-trim b { color: var(--saving); }
.refused { color: var(--refused); }
.rank { color: var(--muted-foreground); }

.cheapest .rank {
  padding: 0.05rem 0.45rem;
  border: 2px solid;
  border-radius: 5px;
  color: var(--saving);
  font-size: 0.75rem;
  font-weight: 700;
  letter-spacing: 0.08em;
  text-transform: uppercase;
  rotate: -4deg;
}
