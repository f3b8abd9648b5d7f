@import "stet/look";

@palette { color: #4338ca; gray: warm }

/* The page is an exercise book on a desk. Each view's own rules are in a sheet beside it. */
:root {
  --radius: 12px;
  --font-size: 16px;
  --spacing: 4.5px;
  --font-sans: ui-rounded, "Nunito", "Segoe UI", "Liberation Sans", system-ui, sans-serif;
  --font-heading: "Iowan Old Style", Georgia, "DejaVu Serif", serif;
  /* In these, I and l can't be mistaken for each other. */
  --font-word: "Andika", Verdana, "DejaVu Sans", sans-serif;

  --desk: light-dark(#faf4e6, #191820);
  --paper: light-dark(#fffefb, #23222d);
  --ruling: light-dark(#d9e6f5, #363850);
  --margin: light-dark(#f4b9b4, #6b3c45);
  --sunshine: #ffcf4a;
  --sunshine-ink: #4a3400;
}

html, body { background: var(--desk); }
h1, h2, h3, p { margin: 0; }
h1 { font-size: clamp(1.7rem, 5vw, 2.4rem); line-height: 1.15; }
h2 { font: 700 1.25rem var(--font-heading); }

.paper {
  background: var(--paper);
  border-radius: 18px;
  padding: 1.5rem;
  box-shadow: 0 0 0 1px light-dark(#e9dfc8, #363545), 0 10px 24px -14px #4a340055;
}

.word { font-family: var(--font-word); font-variant-ligatures: none; overflow-wrap: anywhere; }

button.big {
  min-height: 3.25rem;
  padding-inline: 1.6rem;
  border-radius: 999px;
  font-size: 1.1rem;
  font-weight: 700;
}

.tone-1 { --tint: var(--tint-1); --ink: var(--ink-1); }
.tone-2 { --tint: var(--tint-2); --ink: var(--ink-2); }
.tone-3 { --tint: var(--tint-3); --ink: var(--ink-3); }
.tone-4 { --tint: var(--tint-4); --ink: var(--ink-4); }
.tone-5 { --tint: var(--tint-5); --ink: var(--ink-5); }
.tone-6 { --tint: var(--tint-6); --ink: var(--ink-6); }

@media (max-width: 600px) {
  .paper { padding: 1rem; }
}

@media print {
  html, body { background: none; }
}

@media (prefers-reduced-motion: reduce) {
  * { animation: none !important; }
}

/* The ruled lines on which a word is shown, covered and asked for. */
.stage {
  position: relative;
  display: grid;
  place-items: center;
  width: 100%;
  min-height: 9rem;
  background: linear-gradient(var(--ruling) 2px, transparent 0) 0 2rem / 100% 5rem;
  container-type: inline-size;
}

.huge { font-size: clamp(1.1rem, 135cqw / var(--count), 4.2rem); line-height: 1.2; user-select: none; }
.sentence { color: var(--muted-foreground); font-size: 1.2rem; overflow-wrap: anywhere; }

/* It covers a round's word, and stands in for a test's. */
.sticky-note {
  border-radius: 6px 6px 2.5rem 6px / 6px 6px 0.8rem 6px;
  background: linear-gradient(#ffc62b 1.2rem, #ffd45e 0, #ffdf85);
  box-shadow: 0 12px 14px -8px #4a340077;
  rotate: -1.2deg;
}

/* Each card of a round, and each question of a test, is dealt onto the desk. */
.dealt { animation: deal 0.3s ease-out; }

@keyframes deal { from { opacity: 0; scale: 0.94; rotate: 1.5deg; } }

/* The scores at the end of a round or a test. */
.scores { display: flex; gap: 0.6rem; width: 100%; margin: 0; }

.scores div {
  display: flex;
  flex: 1;
  flex-direction: column-reverse;
  justify-content: start;
  padding: 0.9rem 0.4rem;
  border-radius: 14px;
  background: var(--selected);
}

.scores dt { color: var(--muted-foreground); font-size: 0.9rem; }
.scores dd { margin: 0; color: var(--primary-text); font: 700 clamp(1.1rem, 4.5vw, 2rem) / 1.4 var(--font-heading); }

/* Four scores don't fit across a phone. */
@media (max-width: 600px) {
  .scores:has(> :nth-child(4)) { display: grid; grid-template-columns: 1fr 1fr; }
}
