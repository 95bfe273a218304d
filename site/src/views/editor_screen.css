.editor { gap: 1rem; max-width: 50rem; padding-bottom: 0; }
h1, .alert { margin: 0; }
.about { --gap: 1rem; align-items: end; }
.about label { flex: 1 1 14rem; }

.colors { display: flex; gap: 0.5rem; padding-block: 0.25rem; }

.colors input {
  width: 1.5rem;
  height: 1.5rem;
  border: 0;
  border-radius: 50%;
  background: var(--thread);
  appearance: none;
}

.colors input:checked { box-shadow: 0 0 0 2px var(--background), 0 0 0 4px var(--thread); }

footer {
  position: sticky;
  z-index: 3;
  bottom: 0;
  padding-block: 0.75rem;
  border-top: 1px solid var(--border);
  background: var(--background);
}
