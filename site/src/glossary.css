section {
  display: grid;
  grid-template-columns: repeat(auto-fit, minmax(13rem, 1fr));
  gap: 1rem 2rem;
  padding: 1.5rem 1rem 0;
}

h2 { margin: 0 0 0.2rem; font: 700 1.1rem/1.3 var(--font-heading); }
p { margin: 0; }
