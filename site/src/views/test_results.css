.results { display: grid; grid-template-columns: minmax(0, 1fr); gap: 1rem; padding-block: 1.75rem; text-align: center; }
h1 { outline: none; }

ol { margin: 0; padding: 0; list-style: none; text-align: start; }

li {
  display: grid;
  grid-template-columns: 1.6rem minmax(0, 1fr) auto;
  gap: 0.6rem;
  align-items: center;
  margin: 0;
  padding: 0.65rem 0.25rem;
  border-bottom: 1px solid var(--ruling);
  counter-increment: word;
}

li::before { content: counter(word); color: var(--muted-foreground); text-align: end; }
.heading { display: flex; flex-wrap: wrap; gap: 0.1rem 0.7rem; align-items: center; }
.word { font-size: 1.25rem; }
.letters { grid-column: 1 / -1; justify-self: center; width: min(100%, 28rem); padding-bottom: 0.4rem; container-type: inline-size; }

.row { justify-content: center; margin-top: 0.5rem; }
