.stars { display: inline-flex; gap: 0.1em; vertical-align: middle; color: var(--input); }
.stars span { display: flex; }
.stars :global(svg) { width: 1.25em; height: 1.25em; stroke-width: 1.5; }
.earned :global(svg) { fill: var(--sunshine); stroke: light-dark(#b07d00, #ffcf4a); }

.tags { display: inline-flex; flex-wrap: wrap; gap: 0.3rem; }

.tag {
  padding: 0.1rem 0.6rem;
  border-radius: 0.8rem;
  background: var(--tint);
  color: var(--ink);
  font-size: 0.8rem;
}

.exception { background: none; color: var(--muted-foreground); outline: 1px dashed var(--input); }

.sticker {
  display: grid;
  flex: none;
  place-items: center;
  width: 3.2rem;
  height: 3.2rem;
  border: 3px solid var(--paper);
  border-radius: 50%;
  background: var(--ink);
  color: var(--paper);
  font-weight: 700;
  box-shadow: 0 2px 5px #0004;
  rotate: -7deg;
}

.examples b { font-size: 0.95em; }
