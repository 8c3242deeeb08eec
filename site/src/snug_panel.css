.snug {
  display: flex;
  flex-wrap: wrap;
  gap: 0.35rem 1rem;
  align-items: center;
  justify-content: space-between;
  padding: 0.9rem 1rem;
  border: 1px solid var(--rule);
  border-radius: 8px;
}

p { margin: 0; }
.snug > div { width: 100%; }
.snug-sides { font: 700 1.35rem/1.4 var(--font-heading); font-variant-numeric: lining-nums; }
