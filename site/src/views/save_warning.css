/* It sticks, since a list may be saved or a test handed in far down the page. */
.alert {
  position: sticky;
  top: 0.5rem;
  z-index: 2;
  display: flex;
  gap: 0.6rem;
  align-items: center;
  max-width: 44rem;
  margin: 0 auto 0.75rem;
  background: linear-gradient(var(--warning-soft) 0 0), var(--paper);
}

p { flex: 1; }

@media print {
  .alert { display: none; }
}
