ol { display: grid; gap: 0.75rem; margin: 0; padding: 0; list-style: none; counter-reset: step; }
li { position: relative; margin: 0; padding-left: 1.6rem; font-variant-numeric: tabular-nums; }

li::before {
  counter-increment: step;
  content: counter(step);
  position: absolute;
  left: 0;
  width: 1.1rem;
  border-radius: 50%;
  background: color-mix(in srgb, var(--carrier) 15%, transparent);
  color: var(--carrier);
  font-size: 0.7rem;
  font-weight: 700;
  line-height: 1.1rem;
  text-align: center;
}

h4 { margin: 0 0 0.15rem; color: var(--muted-foreground); font: 400 0.8rem/1.1rem var(--font-sans); }
p, dl, dd { margin: 0; }
.sides, .billable, .greater { font-weight: 700; }
.reason { color: var(--refused); }

.weighing { display: grid; grid-template-columns: 3.2rem 1fr minmax(4.2rem, auto); gap: 0.3rem; align-items: center; }
.bar { min-width: 2px; height: 0.6rem; border-radius: 2px; background: var(--carrier); opacity: 0.3; transition: width 0.2s; }
.greater .bar { opacity: 1; }
.figure { text-align: right; }

dl { display: block; }
dl div { display: flex; justify-content: space-between; gap: 0.5rem; padding-block: 0.1rem; }
dt, dd { color: inherit; font: inherit; }
dt small { font-size: 0.75rem; }
.total { margin-top: 0.25rem; border-top: 2px solid; font-weight: 700; }
