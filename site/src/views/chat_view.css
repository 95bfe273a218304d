.chat { display: grid; grid-template-columns: minmax(0, 1fr) clamp(16rem, 23vw, 24rem); }

article {
  container-type: inline-size;
  display: flex;
  flex-direction: column;
  min-height: 0;
  border-inline: 1px solid var(--border);
  background: var(--card);
}

header {
  display: grid;
  gap: 0.65rem;
  padding: 0.9rem 1.25rem;
  border-bottom: 1px solid var(--border);
  grid-template-columns: minmax(0, 1fr);
}

.top { display: flex; flex-wrap: wrap; gap: 0.6rem; align-items: center; }

h1 {
  flex: 1;
  min-width: 4rem;
  margin: 0;
  overflow: hidden;
  font-size: 1.4rem;
  text-overflow: ellipsis;
  white-space: nowrap;
}

section { --gap: 0.7rem; }
h2 { margin: 0; font-size: 1rem; overflow-wrap: anywhere; }

.guide {
  outline: none;
  position: relative;
  display: grid;
  flex: 1;
  gap: 1.25rem;
  grid-template-columns: minmax(0, 1fr);
  align-content: start;
  min-height: 0;
  padding: 0.9rem 1.25rem 1.5rem;
  overflow-y: auto;
}

.notes { position: sticky; z-index: 3; bottom: 0; }

aside {
  position: relative;
  display: flex;
  flex-direction: column;
  gap: 1.25rem;
  min-height: 0;
  padding: 1rem;
  overflow-y: auto;
}

@container (max-width: 40rem) {
  .top > :global(.avatar) { display: none; }
}

@media (max-width: 800px) {
  .chat { grid-template-columns: minmax(0, 1fr); }
  header, .guide { padding-inline: 0.75rem; }
}

@media (max-width: 1100px) {
  article { border-block: 1px solid var(--border); }
}
