section {
  display: grid;
  grid-template-columns: minmax(0, 1fr);
  gap: 1.25rem;
  padding-block: 1.75rem;
  text-align: center;
  animation: deal 0.3s ease-out;
}

h1 { font-size: clamp(1.25rem, 4vw, 1.6rem); }

/* It's a sticky note, as a round's cover is. */
.reader {
  display: flex;
  flex-direction: column;
  gap: 0.4rem;
  align-items: center;
  justify-content: center;
  width: min(88%, 22rem);
  height: 8.5rem;
  padding: 1.2rem 0.5rem 0;
  border: 0;
  border-radius: 6px 6px 2.5rem 6px / 6px 6px 0.8rem 6px;
  background: linear-gradient(#ffc62b 1.2rem, #ffd45e 0, #ffdf85);
  color: var(--sunshine-ink);
  font-size: 1.15rem;
  font-weight: 700;
  box-shadow: 0 12px 14px -8px #4a340077;
  rotate: -1.2deg;
}

.reader :global(svg) { width: 3rem; height: 3rem; stroke-width: 1.6; }
button.reader:hover { rotate: 0deg; }

form { display: grid; gap: 1rem; justify-items: center; }
input { width: min(100%, 26rem); height: 3.8rem; font-size: clamp(1.4rem, 5vw, 2rem); text-align: center; }
.row { justify-content: space-between; width: min(100%, 26rem); }
.row .ghost { padding-inline: 0.9rem; }

.numbers { display: flex; flex-wrap: wrap; gap: 0.5rem; justify-content: center; margin-top: 0.5rem; }

.numbers button {
  display: grid;
  place-items: center;
  width: 2.3rem;
  height: 2.3rem;
  border: 2px dashed var(--input);
  border-radius: 50%;
  color: var(--muted-foreground);
  font-size: 0.9rem;
  font-weight: 700;
}

.numbers .written { border: 2px solid var(--primary-text); background: var(--selected); color: var(--primary-text); }
.numbers [aria-current="step"] { border-color: transparent; background: var(--sunshine); color: var(--sunshine-ink); }

@keyframes deal { from { opacity: 0; scale: 0.94; rotate: 1.5deg; } }

@media (max-width: 600px) {
  section { gap: 0.75rem; padding-block: 1rem; }
}
