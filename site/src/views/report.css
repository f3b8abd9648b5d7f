.findings { display: grid; grid-template-columns: repeat(auto-fill, minmax(min(19rem, 100%), 1fr)); gap: 1rem; }
article, section { --gap: 0.7rem; min-width: 0; }
article { padding: 1.1rem; }
section { --background: var(--paper); }

h4 { margin: 0 0 0.3rem; color: var(--muted-foreground); font-size: 0.8rem; }
ul { display: flex; flex-wrap: wrap; gap: 0.35rem; margin: 0; padding: 0; list-style: none; }
li { margin: 0; padding: 0.15rem 0.55rem; border-radius: 8px; background: var(--secondary); font-size: 0.9rem; }
.right { background: var(--success-soft); color: var(--success); }
.missed { background: var(--destructive-soft); }
del { background: none; color: var(--destructive); text-decoration-color: #e5484d88; }
