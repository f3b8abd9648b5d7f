.stars { display: inline-flex; gap: 0.1em; color: var(--input); }
.stars span { display: flex; }
.stars :global(svg) { width: 1.25em; height: 1.25em; stroke-width: 1.5; }
.earned :global(svg) { fill: var(--sunshine); stroke: light-dark(#b07d00, #ffcf4a); }

.tags { display: inline-flex; flex-wrap: wrap; gap: 0.3rem; }

.tag {
  padding: 0.1rem 0.6rem;
  border-radius: 0.8rem;
  background: var(--tint);
  color: var(--ink);
  font-size: 0.8rem;
}

.exception { background: none; color: var(--muted-foreground); outline: 1px dashed var(--input); }
