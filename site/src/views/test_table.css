.tests :global(td) { white-space: nowrap; }
.tests :global(td.misses) { white-space: normal; overflow-wrap: anywhere; }
