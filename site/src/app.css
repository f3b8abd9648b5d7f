.desk { max-width: 66rem; margin-inline: auto; padding: 1rem clamp(0.75rem, 3vw, 2rem) 3rem; }

header {
  display: flex;
  flex-wrap: wrap;
  gap: 0.5rem 2rem;
  align-items: center;
  justify-content: space-between;
  min-height: 3rem;
  margin-bottom: clamp(1.1rem, 3vw, 1.75rem);
}

main { outline: none; }

.name { display: flex; gap: 0.3em; font: 700 1.25rem var(--font-heading); }

.covered {
  padding-inline: 0.3em;
  border-radius: 4px;
  background: var(--sunshine);
  color: var(--sunshine-ink);
  rotate: -3deg;
}

.list-name { max-width: 44rem; margin: 0 auto 0.25rem; padding-inline: 0.4rem; font-size: 0.875rem; overflow-wrap: anywhere; }

/* A phone's keyboard takes half of the screen, and the round needs the rest. */
@media (max-width: 600px) {
  .in-round header { display: none; }
}

@media print {
  .in-round header { display: none; }
  .list-name { max-width: none; padding: 0; }
}
