.choice { display: grid; gap: 1.25rem; justify-items: center; padding-block: 2.25rem; text-align: center; }
.choice p { max-width: 30rem; }

.readers { display: flex; gap: 0.9rem; justify-content: center; width: 100%; }

.readers button {
  flex: 0 1 13rem;
  flex-direction: column;
  gap: 0.6rem;
  height: auto;
  padding: 1.4rem 0.5rem;
  border-color: transparent;
  border-radius: 18px;
  background: var(--selected);
  color: var(--primary-text);
  font-size: 1.15rem;
  font-weight: 700;
}

.readers button:hover { border-color: var(--ring); }
.readers :global(svg) { width: 2.75rem; height: 2.75rem; stroke-width: 1.5; }

.script { display: grid; gap: 0.75rem; }
.script h1 { font-size: clamp(1.5rem, 4vw, 1.9rem); outline: none; }
ol { margin: 0; padding-left: 2.5rem; }
li { margin: 0; padding: 0.5rem 0.4rem; border-bottom: 1px solid var(--ruling); overflow-wrap: anywhere; break-inside: avoid; }
li::marker { color: var(--muted-foreground); }
li b { margin-right: 0.8rem; font-size: 1.15rem; }

.row { justify-content: center; margin-top: 0.75rem; }

@media print {
  .script { display: block; padding: 0; background: none; box-shadow: none; }
  .script p { margin-block: 0.5rem; }
  .alert, .row { display: none; }
}
