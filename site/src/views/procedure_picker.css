.picker { display: flex; flex-wrap: wrap; gap: 0.3rem 0.5rem; align-items: center; }
.assigned { flex: 1 1 32rem; min-width: 0; }
.another { --gap: 0.1rem; }
.swatch, .place { min-width: 0; white-space: normal; overflow-wrap: anywhere; }

/* The look lets a chip's buttons stick out of it, into those of the next line. */
.assigned :global(:is(button.move, button.chip-remove)) { margin-block: 0; }

.assigned :global(button.move) {
  flex: none;
  margin-inline-start: 0.35rem;
  padding-inline: 0.4rem;
  color: var(--muted-foreground);
  font-size: 0.8rem;
  text-decoration: underline;
  text-underline-offset: 0.2em;
  /* The strip of chats and the notes stick to the edges of a narrow window. */
  scroll-margin-block: 6rem 8rem;
}

.tiles { display: grid; grid-template-columns: repeat(auto-fill, minmax(11rem, 1fr)); gap: 0.5rem; }

.tiles button {
  justify-content: start;
  height: auto;
  padding: 0.75rem;
  white-space: normal;
  text-align: start;
}
