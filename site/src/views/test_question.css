section {
  display: grid;
  grid-template-columns: minmax(0, 1fr);
  gap: 1.25rem;
  padding-block: 1.75rem;
  text-align: center;
}

h1 { font-size: clamp(1.25rem, 4vw, 1.6rem); }

.reader {
  display: flex;
  flex-direction: column;
  gap: 0.4rem;
  align-items: center;
  justify-content: center;
  width: min(88%, 22rem);
  height: 8.5rem;
  padding: 1.2rem 0.5rem 0;
  border: 0;
  color: var(--sunshine-ink);
  font-size: 1.15rem;
  font-weight: 700;
}

.reader :global(svg) { width: 3rem; height: 3rem; stroke-width: 1.6; }
button.reader:hover { rotate: 0deg; }

form { display: grid; gap: 1rem; justify-items: center; }
.row { justify-content: space-between; width: min(100%, 26rem); }
.row .ghost { padding-inline: 0.9rem; }

.numbers { display: flex; flex-wrap: wrap; gap: 0.5rem; justify-content: center; margin-top: 0.5rem; }

.numbers button {
  display: grid;
  place-items: center;
  width: 2.3rem;
  height: 2.3rem;
  border: 2px dashed var(--input);
  border-radius: 50%;
  color: var(--muted-foreground);
  font-size: 0.9rem;
  font-weight: 700;
}

.numbers .written { border: 2px solid var(--primary-text); background: var(--selected); color: var(--primary-text); }
.numbers [aria-current="step"] { border-color: transparent; background: var(--sunshine); color: var(--sunshine-ink); }

@media (max-width: 600px) {
  section { gap: 0.75rem; padding-block: 1rem; }
}
