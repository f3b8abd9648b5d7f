.editor { display: grid; grid-template-columns: 1fr 1fr; gap: 1.25rem 2rem; align-items: start; }
h1 { grid-column: 1 / -1; }

textarea {
  min-height: 16rem;
  padding: 0 1rem;
  font-size: 1.05rem;
  line-height: 2rem;
  background: linear-gradient(to top, var(--ruling) 1px, transparent 0) 0 0 / 100% 2rem local, var(--paper);
}

.problems:empty { position: absolute; }
.hints { margin: 0; padding-left: 1.2rem; font-size: 0.9rem; line-height: 1.8; }
.preview li { flex-wrap: wrap; }

@media (max-width: 760px) {
  .editor { grid-template-columns: minmax(0, 1fr); }
}
