.word { font-size: 1.15rem; letter-spacing: 0.03em; overflow-wrap: normal; }
mark { padding-inline: 0.1em; border-radius: 4px; background: var(--sunshine); color: var(--sunshine-ink); }
.often { background: #c92a2f; color: white; font-weight: 700; }
