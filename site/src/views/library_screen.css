.shelf {
  display: grid;
  grid-template-columns: repeat(auto-fill, minmax(min(20rem, 100%), 1fr));
  gap: 1rem;
}

article {
  padding: 0.75rem 1rem;
  border: 1px solid var(--border);
  border-top: 4px solid var(--thread);
  border-radius: 12px;
  background: var(--card);
}

article header { display: flex; gap: 0.3rem; align-items: center; margin: 0 0 0.3rem; }
h2 { flex: 1; min-width: 0; margin: 0; font-size: 1.05rem; overflow-wrap: anywhere; }
ol { margin: 0; padding: 0; list-style: none; }

li {
  display: flex;
  gap: 0.5rem;
  align-items: center;
  height: 1.9rem;
  margin: 0;
  white-space: nowrap;
}

li > :global(.threads) { --knot: 0.95rem; align-self: stretch; }
.name, li small { overflow: hidden; text-overflow: ellipsis; }
li small { padding-inline-end: 2px; color: var(--muted-foreground); font-style: italic; }
