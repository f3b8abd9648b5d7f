.practice { display: grid; gap: 0.75rem; max-width: 44rem; margin-inline: auto; }
.row { justify-content: space-between; }

section {
  display: flex;
  flex-direction: column;
  gap: 1.25rem;
  align-items: center;
  min-width: 0;
  min-height: 28rem;
  padding-block: 1.75rem;
  text-align: center;
  animation: deal 0.3s ease-out;
}

section :global(h1) { font-size: clamp(1.25rem, 4vw, 1.6rem); }
section > button { margin-top: auto; }

.trail { display: flex; flex: 1 1 16rem; flex-wrap: wrap; gap: 0.55rem; padding-left: 0.4rem; }
.trail span { width: 0.9rem; height: 0.9rem; border: 2px solid var(--input); border-radius: 50%; }
.trail .new { border-radius: 2px; rotate: 45deg; scale: 0.9; }
.trail .here { outline: 2px solid var(--ring); outline-offset: 2px; }
.trail .right { border-color: var(--success-mark); background: var(--success-mark); }
.trail .missed { border-color: var(--warning-mark); background: var(--sunshine); }

@keyframes deal { from { opacity: 0; translate: 2rem 0; rotate: 1.5deg; } }
