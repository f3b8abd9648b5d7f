.test { display: grid; grid-template-columns: minmax(0, 1fr); gap: 0.75rem; max-width: 44rem; margin-inline: auto; }

@media print {
  .test { display: block; max-width: none; }
  .tools { display: none; }
}
