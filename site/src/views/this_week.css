.week { display: grid; grid-template: auto 1fr / 2fr 3fr; gap: 2rem 3rem; align-items: start; }
.week section { --gap: 0.7rem; }
.sheet { grid-row: span 2; }
.intro { align-items: start; justify-items: start; }
.list-name { font: 700 1.5rem / 1.25 var(--font-heading); overflow-wrap: anywhere; }
.tally { color: var(--primary-text); font-size: 1.3rem; font-weight: 700; }

.intro .row { width: 100%; }
.intro button { flex: auto; }

.latest { display: grid; gap: 0.3rem; width: 100%; margin-top: 0.4rem; padding: 1rem 1.25rem; }
.score { color: var(--primary-text); font: 700 1.5rem var(--font-heading); }
.ready { display: flex; gap: 0.4rem; align-items: center; color: var(--success); font-size: 1.15rem; font-weight: 700; }

.words {
  margin: 0;
  padding: 1.25rem 0 1.5rem;
  list-style: none;
  background: linear-gradient(var(--margin) 0 0) 2.9rem 0 / 2px 100% no-repeat, var(--paper);
}

.words li {
  display: grid;
  grid-template-columns: 2.3rem 1fr auto;
  gap: 1.4rem;
  align-items: center;
  padding: 0.6rem 1.25rem 0.6rem 0;
  border-bottom: 1px solid var(--ruling);
  counter-increment: word;
}

.words li::before { content: counter(word); color: var(--muted-foreground); text-align: end; }
.words div { display: flex; flex-wrap: wrap; gap: 0.1rem 0.8rem; align-items: center; }
.word { font-size: 1.25rem; }

@media (max-width: 760px) {
  .week { grid-template: none / minmax(0, 1fr); gap: 1.25rem; }
  .sheet { grid-row: auto; }
}
