.verdict { display: grid; gap: 1rem; align-items: center; padding: 1rem; outline: none; }

@container (width > 40rem) {
  .verdict { grid-template-columns: 5fr 4fr; padding: 1.2rem 1.4rem; }
}

.words { display: grid; gap: 0.6rem; }
p { margin: 0; }

.answer p { font-size: 1.15rem; }
.bill { margin-right: 0.2rem; font: 700 3rem/1.15 var(--font-heading); font-variant-numeric: lining-nums; }
.answer .nobody { color: var(--refused); font: 700 1.7rem/1.4 var(--font-heading); }
.so-far { color: var(--muted-foreground); }

.answer .too-small {
  display: flex;
  gap: 0.5rem;
  align-items: center;
  margin-top: 0.4rem;
  padding: 0.6rem 1rem;
  border-radius: 8px;
  background: var(--refused-wash);
  font-size: 1rem;
  font-weight: 600;
}

.tip {
  display: grid;
  gap: 0.35rem;
  justify-items: start;
  padding: 0.9rem 1rem;
  border-radius: 8px;
  background: var(--saving-wash);
}

.tip header {
  display: flex;
  flex-wrap: wrap;
  gap: 0.35rem 0.75rem;
  align-items: center;
  justify-content: space-between;
  justify-self: stretch;
}

.cut-step { display: flex; gap: 0.4rem; align-items: center; font-size: 0.85rem; }
.cut-step select { width: auto; }

.tip:not(.no-trim) .eyebrow { color: var(--saving); }
.no-trim { background: var(--desk); }
.headline { font: 700 1.35rem/1.25 var(--font-heading); font-variant-numeric: lining-nums; }
.why { margin-bottom: 0.3rem; }
.deeper { margin-top: 0.3rem; }
