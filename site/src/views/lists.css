article { display: flex; flex-wrap: wrap; gap: 0.75rem 2rem; align-items: center; }
article .stack { --gap: 0.6rem; flex: 1 1 20rem; }
h2 { overflow-wrap: anywhere; }
