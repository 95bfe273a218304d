.progress { margin: 0 0 0.4rem; color: var(--muted-foreground); font-size: 0.85rem; }
.steps { margin: 0; padding: 0; list-style: none; }
.step { display: flex; gap: 0.6rem; margin: 0; }
.body { flex: 1; min-width: 0; border: 1px solid transparent; border-radius: 12px; }

.is-expanded .body { margin-bottom: 0.5rem; border-color: var(--border); }
#open-step { scroll-margin-block: 3rem; }
#open-step .body { border-color: var(--input); box-shadow: 0 6px 20px -8px #0004; }

.heading {
  display: flex;
  gap: 0.55rem;
  align-items: center;
  width: 100%;
  min-height: 2.5rem;
  padding: 0.25rem 0.75rem;
  border-radius: 11px;
  text-align: start;
}

.step:not(.is-expanded) .heading:hover { background: var(--muted); }
.words { display: flex; flex: 1; gap: 0.1rem 0.55rem; align-items: center; min-width: 0; }
.name { display: flex; flex-wrap: wrap; gap: 0.1rem 0.5rem; align-items: center; }
.title { font-weight: 600; }
.step[data-stage="done"] .title,
.step[data-stage="to_do"]:not(.is-ready) .title {
  color: var(--muted-foreground);
  font-weight: 400;
}

.answer { flex: 1; min-width: 0; overflow: hidden; text-overflow: ellipsis; white-space: nowrap; }
.condition { color: var(--muted-foreground); font-size: 0.85rem; font-style: italic; }

/* A row that names its order or item gets more lines, so that nothing in it is cut off. */
.can-wrap { flex-wrap: wrap; overflow-wrap: anywhere; }
.can-wrap .answer { flex: 0 1 auto; white-space: normal; }

.flags { display: flex; flex: none; gap: 0.5rem; align-items: center; margin-inline-start: auto; }
.tick { color: var(--success); }
.shared { color: var(--muted-foreground); font-size: 0.8rem; }

/* The strip of chats and the notes stick to the edges of a narrow window. */
@media (max-width: 800px) {
  #open-step { scroll-margin-block: 6rem 8rem; }
}

@media (max-width: 600px) {
  .shared { display: none; }
}
