.patterns {
  display: grid;
  grid-template-columns: repeat(auto-fill, minmax(min(16rem, 100%), 1fr));
  gap: 0.7rem 1rem;
  width: 100%;
  margin: 0;
  padding: 0;
  list-style: none;
}

.pattern { display: flex; gap: 0.8rem; align-items: center; text-align: start; }
h3 { font-size: 1rem; }

.outline {
  display: grid;
  flex: none;
  place-items: center;
  width: 3.2rem;
  height: 3.2rem;
  border: 5px solid transparent;
  border-radius: 50%;
  background:
    linear-gradient(var(--paper) 0 0) padding-box,
    conic-gradient(var(--ink) var(--filled), color-mix(in srgb, var(--ink) 12%, var(--tint)) 0) border-box;
  color: var(--ink);
  font-size: 0.9rem;
  font-weight: 700;
}

.verdict { color: var(--muted-foreground); font-size: 0.9rem; }
.verdict-tricky, .verdict-only_words { color: var(--warning); }
.verdict-known { color: var(--success); font-weight: 700; }
