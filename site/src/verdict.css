.verdict { padding: 1.4rem; }

.answer p { margin: 0; font-size: 1.15rem; }
.bill { margin-right: 0.2rem; font: 700 3rem/1.15 var(--font-heading); font-variant-numeric: lining-nums; }
.answer .nobody { color: var(--refused); font: 700 1.7rem/1.4 var(--font-heading); }
