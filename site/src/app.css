main {
  display: grid;
  grid-template-columns: 19rem minmax(0, 1fr);
  gap: 1.5rem;
  align-items: start;
  max-width: 88rem;
  margin: 0 auto;
  padding: 1.5rem;
}

header, footer { grid-column: 1 / -1; }
header { display: flex; gap: 0.9rem; align-items: center; }
h1 { margin: 0; font-size: clamp(1.5rem, 4vw, 2.1rem); font-weight: 700; line-height: 1.15; }
header p, footer { margin: 0; color: var(--muted-foreground); }
footer { font-size: 0.85rem; text-align: center; }

.inputs { display: grid; gap: 1.1rem; }
.outputs { position: relative; container-type: inline-size; }
.results { display: grid; grid-template-columns: minmax(0, 1fr); gap: 1.25rem; transition: opacity 0.2s; }
.alert { margin: 0 0 1rem; }
.stale { opacity: 0.25; filter: grayscale(1) blur(2px); }

.waiting { padding: 1.5rem; font-size: 1.1rem; font-weight: 600; text-align: center; }
.covering { position: absolute; z-index: 1; inset: 1.5rem 1rem auto; }

@media (width > 70rem) and (height > 44rem) {
  .inputs { position: sticky; top: 1rem; }
}

@media (width <= 70rem) {
  main { grid-template-columns: minmax(0, 1fr); gap: 1.1rem; padding: 1rem; }
}
