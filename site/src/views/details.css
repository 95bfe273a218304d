dl {
  display: block;
  margin: 0.5rem 0 0;
  border: 1px solid var(--border);
  border-radius: 12px;
  outline: none;
  background: var(--card);
}

.known { display: block; padding: 0.45rem 0.4rem 0.3rem 0.75rem; }
.known + .known { border-top: 1px solid var(--border); }

dt {
  display: flex;
  flex-wrap: wrap;
  gap: 0.1rem 0.3rem;
  align-items: center;
  color: var(--muted-foreground);
  font-size: 0.78rem;
  font-weight: 400;
}

dt small { margin-inline: auto 0.35rem; font-size: inherit; }
.lock { display: inline-flex; font-size: 0.65rem; }
dd { display: flex; gap: 0.5rem; align-items: center; justify-content: space-between; margin: 0; }
dd span { min-width: 0; font-weight: 600; overflow-wrap: anywhere; }
dd button { flex: none; color: var(--muted-foreground); }

.correcting {
  display: grid;
  grid-template-columns: minmax(0, 1fr);
  margin: 0.3rem 0.35rem 0.3rem 0;
}

.correcting .link { justify-self: start; }
