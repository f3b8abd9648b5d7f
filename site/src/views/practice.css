.practice { display: grid; gap: 0.75rem; max-width: 44rem; margin-inline: auto; }
.row { justify-content: space-between; }

section {
  display: flex;
  flex-direction: column;
  gap: 1.25rem;
  align-items: center;
  min-width: 0;
  min-height: 28rem;
  padding-block: 1.75rem;
  text-align: center;
}

section :global(h1) { font-size: clamp(1.25rem, 4vw, 1.6rem); }

/* It sticks, so that taking the focus doesn't scroll a long correction's letters out of sight. */
section > button { position: sticky; bottom: 0.75rem; margin-top: auto; }

.trail { display: flex; flex: 1 1 16rem; flex-wrap: wrap; gap: 0.55rem; padding-left: 0.4rem; }
.trail span { width: 0.9rem; height: 0.9rem; border: 2px solid var(--input); border-radius: 50%; }
.trail .bank { border-radius: 2px; rotate: 45deg; scale: 0.9; }
.trail .here { outline: 2px solid var(--ring); outline-offset: 2px; }
.trail .right { border-color: var(--success-mark); background: var(--success-mark); }
.trail .missed { border-color: var(--warning-mark); background: var(--sunshine); }

@media (max-width: 600px) {
  .trail { flex-basis: 100%; order: 1; gap: 0.4rem; justify-content: center; padding: 0; }
  section { gap: 0.75rem; min-height: 24rem; padding-block: 1rem; }
}
