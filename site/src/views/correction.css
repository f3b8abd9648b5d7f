.correction { display: grid; gap: 0.9rem; width: 100%; container-type: inline-size; }

/* The tiles shrink to fit a long word, and wrap only when they'd be too small to read. */
.lineup {
  --tile: clamp(1.15rem, (100cqw - 3rem) / var(--count) - 4px, 3.3rem);
  display: flex;
  flex-wrap: wrap;
  gap: 1rem 4px;
  justify-content: center;
}

.column { display: grid; gap: 6px; }
.captions { width: 2.7rem; align-items: center; color: var(--muted-foreground); font-size: 0.8rem; text-align: start; }

.written, .needed {
  display: grid;
  place-items: center;
  width: var(--tile);
  height: calc(var(--tile) * 1.2);
  border-radius: calc(var(--tile) / 5);
  font-size: calc(var(--tile) * 0.68);
  line-height: 1;
}

.written { background: var(--secondary); animation: land 0.3s calc(var(--index) * 45ms) backwards; }
.needed { background: var(--success-soft); color: var(--success); }

.slip .written {
  background: linear-gradient(to top right, transparent 48%, #e5484d77 0 52%, transparent 0), var(--destructive-soft);
  color: var(--destructive);
}

.slip .needed { background: var(--sunshine); color: var(--sunshine-ink); font-weight: 700; }
.slip .hole { border: 2px dashed var(--input); background: none; }
.slip .written.hole { border-color: var(--destructive); }

.advice { font-size: 1.25rem; font-weight: 700; text-align: center; overflow-wrap: anywhere; }

.lesson {
  display: flex;
  gap: 1rem;
  align-items: start;
  padding: 0.9rem 1rem;
  border-radius: 14px;
  background: color-mix(in srgb, var(--tint) 55%, var(--paper));
  text-align: start;
}

.lesson div { display: grid; gap: 0.25rem; }
.lesson h3 { color: var(--ink); font-size: 1.05rem; }
.sum { font-weight: 700; }
.breaker { --tint: var(--warning-soft); --ink: var(--warning); background: var(--tint); }
.bolt { color: var(--ink); font-size: 1.8rem; line-height: 1; }

@keyframes land { from { opacity: 0; translate: 0 -0.8rem; } }
