.book { display: grid; grid-template-columns: repeat(auto-fill, minmax(min(18rem, 100%), 1fr)); gap: 1rem; }
article { --gap: 0.6rem; padding: 1.1rem; font-size: 0.95rem; }
.won { background: color-mix(in srgb, var(--tint) 60%, var(--paper)); }
