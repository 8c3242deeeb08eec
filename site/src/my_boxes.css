.keep { display: flex; flex-wrap: wrap; gap: 0 0.6rem; align-items: center; }

section {
  --background: var(--paper);
  display: grid;
  grid-template-columns: minmax(0, 1fr);
  gap: 0.7rem;
  padding: 1rem;
  outline: none;
}

header { display: flex; flex-wrap: wrap; gap: 0 0.8rem; align-items: baseline; }
h2 { margin: 0; font: 700 1.35rem/1.3 var(--font-heading); }
p { margin: 0; }
.size { margin-right: 0.3rem; }
.unusable { color: var(--refused); }
.buttons { display: flex; gap: 0.3rem; justify-content: end; }
