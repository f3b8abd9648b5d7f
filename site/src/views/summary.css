.summary {
  position: relative;
  display: grid;
  gap: 1.75rem;
  justify-items: center;
  max-width: 44rem;
  margin-inline: auto;
  padding-top: 4.5rem;
  overflow: hidden;
  text-align: center;
}

.confetti { position: absolute; inset: 0 0 auto; }

.confetti span {
  position: absolute;
  top: calc(0.5rem + var(--drop) * 0.6rem);
  left: calc(2% + var(--piece) * 4.1%);
  width: 0.45rem;
  height: 0.85rem;
  border-radius: 2px;
  background: oklch(from var(--ink) 0.75 0.16 h);
  rotate: calc(var(--piece) * 47deg);
  animation: fall calc(0.7s + var(--drop) * 0.2s) ease-out;
}

@keyframes fall { from { translate: 0 -5rem; rotate: -200deg; } }
