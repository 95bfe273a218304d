.timeline {
  display: flex;
  height: 5px;
  overflow: hidden;
  border-radius: 1rem;
  background: var(--border);
}

[data-party="agent"] { background: var(--agent); }
[data-party="customer"] { background: var(--customer); }
