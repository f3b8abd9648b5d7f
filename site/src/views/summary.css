.summary {
  position: relative;
  display: grid;
  gap: 1.75rem;
  justify-items: center;
  max-width: 44rem;
  margin-inline: auto;
  padding-top: 4.5rem;
  overflow: hidden;
  text-align: center;
}

dl { display: flex; gap: 0.6rem; width: 100%; margin: 0; }

dl div {
  display: flex;
  flex: 1;
  flex-direction: column-reverse;
  justify-content: start;
  padding: 0.9rem 0.4rem;
  border-radius: 14px;
  background: var(--selected);
}

dt { color: var(--muted-foreground); font-size: 0.9rem; }
dd { margin: 0; color: var(--primary-text); font: 700 clamp(1.1rem, 4.5vw, 2rem) / 1.4 var(--font-heading); }

.confetti { position: absolute; inset: 0 0 auto; }

.confetti span {
  position: absolute;
  top: calc(0.5rem + var(--drop) * 0.6rem);
  left: calc(2% + var(--piece) * 4.1%);
  width: 0.45rem;
  height: 0.85rem;
  border-radius: 2px;
  background: oklch(from var(--ink) 0.75 0.16 h);
  rotate: calc(var(--piece) * 47deg);
  animation: fall calc(0.7s + var(--drop) * 0.2s) ease-out;
}

@keyframes fall { from { translate: 0 -5rem; rotate: -200deg; } }

/* Four scores don't fit across a phone. */
@media (max-width: 600px) {
  dl:has(> :nth-child(4)) { display: grid; grid-template-columns: 1fr 1fr; }
}
