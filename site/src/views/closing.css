section {
  --gap: 0.7rem;
  padding: 1rem;
  scroll-margin: 3rem;
  border: 1px solid var(--success-mark);
  border-radius: 12px;
}

h2 { margin: 0; color: var(--success); font-size: 1rem; }
