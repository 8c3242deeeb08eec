.shipping-label {
  background: var(--paper);
  border: 2px solid var(--ink);
  border-radius: 10px;
  overflow: hidden;
}

.shipping-label h2 {
  margin: 0;
  padding: 0.6rem 0.9rem;
  background: var(--ink);
  color: var(--paper);
  font: 700 0.85rem/1.4 var(--font-sans);
  letter-spacing: 0.14em;
  text-transform: uppercase;
}

.part { display: grid; gap: 0.4rem; padding: 0.8rem 0.9rem 0.9rem; }
.part + .part { border-top: 2px solid var(--ink); }
.sides { display: grid; grid-template-columns: repeat(3, minmax(0, 1fr)); gap: 0.4rem; }

.input { gap: 0.15rem; padding-inline: 0.5rem; }
.input span { padding: 0; }
input { width: 100%; min-width: 0; padding-inline: 0; font-size: 1.1rem; font-weight: 700; }
select { width: 100%; }
.advice { color: var(--refused); }

.samples { display: flex; flex-wrap: wrap; gap: 0.4rem; align-content: start; }
.samples h2 { width: 100%; }
.samples button { border: 1px solid var(--rule); border-radius: 1rem; background: var(--paper); }
.samples [aria-pressed="true"] { background: var(--ink); color: var(--paper); }
