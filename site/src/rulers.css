.rulers { display: grid; gap: 0.7rem; }
figure, p { margin: 0; }
figcaption, .legend { display: flex; flex-wrap: wrap; gap: 0 0.5rem; align-items: baseline; }
figcaption { margin: 0; color: inherit; font-size: 0.85rem; }

.margin, .legend { color: var(--muted-foreground); font-size: 0.75rem; }
.margin, .limit-key { margin-left: auto; }
[data-tone="fee"] .margin { color: var(--fee); font-weight: 700; }
[data-tone="refused"] .margin { color: var(--refused); font-weight: 700; }

.legend span::before {
  content: "";
  display: inline-block;
  width: 0.55rem;
  height: 0.55rem;
  margin-right: 0.25rem;
  border-radius: 2px;
}

.fee-key::before { border: 1px solid var(--fee); background: var(--fee-wash); }
.limit-key::before { border: 1px solid var(--refused); background: var(--refused-wash); }

svg { display: block; width: 100%; margin-block: 0.2rem 0.3rem; overflow: visible; }
.free { fill: var(--desk); }
.fee-zone { fill: var(--fee-wash); }
.limit-zone { fill: var(--refused-wash); }
.piece { fill: var(--cardboard); stroke: var(--cardboard-edge); stroke-width: 0.75; }
.shaded { fill: var(--cardboard-dark); }
.fee-line { stroke: var(--fee); stroke-width: 2; stroke-dasharray: 2; }
.limit-line { stroke: var(--refused); stroke-width: 2; }
