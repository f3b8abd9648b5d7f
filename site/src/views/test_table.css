.tests :global(td) { white-space: nowrap; }
.tests :global(td.misses) { flex-basis: 100%; white-space: normal; overflow-wrap: anywhere; }
.tests :global(td.of-list) { min-width: 8rem; white-space: normal; overflow-wrap: anywhere; }
