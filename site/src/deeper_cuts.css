section { display: grid; grid-template-columns: minmax(0, 1fr); gap: 1rem; align-items: center; padding: 1rem; }

@container (width > 54rem) {
  section { grid-template-columns: minmax(0, 1fr) minmax(33rem, 1.5fr); }
}

header { grid-column: 1 / -1; }
h2 { margin: 0; font: 700 1.35rem/1.3 var(--font-heading); }
p { margin: 0; }
.listing { display: grid; gap: 0.6rem; --background: var(--paper); }
.carrier { color: var(--carrier); }
.saving { color: var(--saving); }
