.editor { width: 50rem; max-width: calc(100vw - 1rem); padding: 0; background: var(--paper); }
form { display: block; max-width: none; }

header, footer { display: flex; flex-wrap: wrap; gap: 0.5rem; align-items: center; margin: 0; padding: 0.9rem 1.25rem; }
h2, output { margin: 0 auto 0 0; }
h2 { color: var(--carrier); font-size: 1.4rem; outline: none; }
output { font-weight: 700; }
footer { position: sticky; bottom: 0; border-top: 1px solid var(--rule); background: var(--paper); }

.groups { display: grid; gap: 1.1rem; padding: 0 1.25rem 1.25rem; }
fieldset { display: grid; grid-template-columns: repeat(3, minmax(0, 1fr)); gap: 0.5rem 0.75rem; align-items: start; margin: 0; }
legend { margin-bottom: 0.3rem; color: var(--carrier); font-weight: 700; }
label { gap: 0.15rem; font-size: 0.8rem; }
input, select { width: 100%; min-width: 0; font-size: 1rem; scroll-margin-bottom: 6rem; }

.zones { grid-template-columns: repeat(5, minmax(0, 1fr)); }
.zone { display: grid; gap: 0.5rem 0.75rem; }
.rounding { grid-template-columns: 10fr 12fr 17fr; }

@media (width <= 40rem) {
  fieldset { align-items: end; }
  .choice, .zone { grid-column: 1 / -1; }
  .zone { grid-template-columns: 1fr 1fr; }
  output { flex: 1 0 100%; }
}
