.subject {
  display: inline-flex;
  gap: 0.3rem;
  align-items: center;
  min-width: 0;
  padding: 0.05rem 0.45rem;
  border-radius: 0.6rem;
  background: var(--muted);
  color: var(--foreground);
  font-size: 0.78rem;
  font-weight: 500;
  overflow-wrap: anywhere;
}

.subject > :global(svg) { flex: none; }
