.cover {
  position: absolute;
  inset: 0.25rem 6%;
  display: grid;
  place-items: center;
  transform-origin: top;
  animation: flap 0.35s cubic-bezier(0.3, 1.4, 0.6, 1);
}

.cover svg { width: 8rem; margin-top: 1rem; }
.cover path { fill: none; stroke: var(--sunshine-ink); stroke-width: 4; stroke-linecap: round; }
.cover circle { fill: #ff9f6e88; }

.cue { font-size: clamp(1.25rem, 5cqw, 1.7rem); line-height: 2.2rem; }
.cue b { padding: 0.1em 0.3em; border-radius: 0.3em; background: var(--selected); color: var(--primary-text); white-space: nowrap; }
.sum { font-size: clamp(1.5rem, 8cqw, 3rem); }
.sum b { font-weight: 400; }
.sum .ending, .gap { background: var(--sunshine); color: var(--sunshine-ink); }

/* Every gap is as wide as any other, so that it doesn't tell how many letters it hides. */
.gap { display: inline-block; width: 1.6em; margin-inline: 0.08em; border-radius: 0.2em; line-height: 1.15; }

form { display: grid; gap: 0.5rem; justify-items: center; width: 100%; margin-top: auto; }
.row { justify-content: center; }
.warning { display: block; position: static; min-height: 0.5rem; margin: 0; }

@keyframes flap { from { transform: perspective(40rem) rotateX(85deg); } }
