.inside {
  display: grid;
  gap: 0.7rem;
  grid-template-columns: minmax(0, 1fr);
  padding: 0.1rem 0.75rem 0.85rem;
}

.buttons { --gap: 0.4rem; }
.buttons:not(:has(*)) { display: none; }

.why {
  padding: 0.5rem 0.75rem;
  border-radius: 8px;
  background: var(--warning-soft);
  color: var(--warning);
  overflow-wrap: anywhere;
}

.why.obsolete { background: var(--destructive-soft); color: var(--destructive); }
.why p { margin: 0; }
.why del { background: none; color: inherit; }
