.shipping-label {
  background: var(--paper);
  border: 2px solid var(--ink);
  border-radius: 10px;
  overflow: hidden;
}

.shipping-label h2 {
  margin: 0;
  padding: 0.6rem 0.9rem;
  background: var(--ink);
  color: var(--paper);
  font: 700 0.85rem/1.4 var(--font-sans);
  letter-spacing: 0.14em;
  text-transform: uppercase;
}

.part { display: grid; gap: 0.4rem; padding: 0.8rem 0.9rem 0.9rem; }
.part + .part { border-top: 2px solid var(--ink); }
.sides { display: grid; grid-template-columns: repeat(3, minmax(0, 1fr)); gap: 0.4rem; }
.sides small { grid-column: span 2; align-self: end; padding-left: 0.2rem; }
.inside h3 { margin: 0; font: 700 1rem/1.4 var(--font-sans); }
.inside h3 span { font-weight: 400; }

input { width: 100%; min-width: 0; padding-inline: 0.5rem; font-size: 1.1rem; font-weight: 700; }
select { width: 100%; }
.advice { color: var(--refused); }

.samples { display: flex; flex-wrap: wrap; gap: 0.4rem; align-content: start; }
.samples h2 { width: 100%; }
.samples button { border: 1px solid var(--rule); border-radius: 1rem; background: var(--paper); }
.samples [aria-pressed="true"] { background: var(--ink); color: var(--paper); }

/* On a tablet, the label runs along the top and leaves the full width to the three carriers. */
@media (44rem < width <= 70rem) {
  .shipping-label { display: grid; grid-template-columns: 5fr 2fr 4fr; }
  .shipping-label h2 { grid-column: 1 / -1; }
  .part { align-content: start; }
  .part + .part { border-top: none; border-left: 2px solid var(--ink); }
  .part.inside { grid-column: 1 / -1; border-top: 2px solid var(--ink); border-left: none; }
  .inside .sides { grid-template-columns: repeat(6, minmax(0, 1fr)); }
}
