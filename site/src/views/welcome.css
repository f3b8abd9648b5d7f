.welcome {
  --gap: 1.1rem;
  display: grid;
  grid-template-columns: repeat(auto-fit, minmax(min(24rem, 100%), 1fr));
  gap: 2.5rem;
  align-items: center;
  margin-top: 4vh;
}

h1 { font-size: clamp(2rem, 6vw, 2.9rem); }
.lead { font-size: 1.15rem; line-height: 1.55; }
