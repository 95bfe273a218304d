.chats {
  display: grid;
  grid-template-columns: minmax(0, 1fr);
  gap: 0.75rem;
  align-content: start;
  padding: 1rem;
}

ul { display: grid; gap: 0.6rem; margin: 0; padding: 0; list-style: none; }
li { min-width: 0; margin: 0; }

.chat-card {
  --tone: var(--customer-ink);
  display: grid;
  grid-template-columns: auto minmax(0, 1fr);
  gap: 0.1rem 0.65rem;
  align-items: center;
  width: 100%;
  padding: 0.75rem;
  border: 1px solid var(--border);
  border-radius: 12px;
  background: var(--card);
  text-align: start;
}

.chat-card:hover { border-color: var(--input); }

.chat-card[aria-current] {
  border-color: var(--foreground);
  box-shadow: 0 0 0 1px var(--foreground);
}

.chat-card[data-need="reply"] { --tone: var(--agent-ink); }
.chat-card[data-need="promise_ahead"] { --tone: var(--promise); }
.chat-card[data-need="promise_due"] { --tone: var(--destructive); }
.chat-card > :global(.avatar) { grid-row: span 2; }

.who { display: flex; gap: 0.4rem; align-items: center; }
.who strong { flex: 1; overflow: hidden; text-overflow: ellipsis; white-space: nowrap; }

.next-flag {
  padding: 0 0.5rem;
  border-radius: 1rem;
  background: var(--tone);
  color: var(--card);
  font-size: 0.72rem;
  font-weight: 700;
}

.reason { color: var(--tone); font-size: 0.85rem; font-variant-numeric: tabular-nums; }
.strip { grid-column: 1 / -1; margin-top: 0.5rem; }

.foot {
  display: flex;
  grid-column: 1 / -1;
  gap: 0.5rem;
  justify-content: space-between;
  margin-top: 0.3rem;
  color: var(--muted-foreground);
  font-size: 0.78rem;
}

.foot strong { color: var(--warning); }
.dots { display: flex; flex-wrap: wrap; gap: 0.2rem; }

.more {
  display: flex;
  flex: 1;
  flex-wrap: wrap;
  gap: 0.5rem;
  align-items: center;
  justify-content: space-between;
}

.more .new-chat { flex: 1 1 14rem; min-width: 0; max-width: 22rem; }
.new-chat { display: flex; flex-flow: row; gap: 0.4rem; }
.new-chat input { flex: 1; min-width: 0; width: 5rem; }
.new-chat button { flex: none; }

/* Beside a chat tool there's no room for a column, so the chats become a strip along the top. */
@media (max-width: 1100px) {
  .chats {
    display: flex;
    flex-wrap: wrap;
    gap: 0.5rem;
    align-items: center;
    padding: 0.6rem 0.75rem;
  }

  ul {
    display: flex;
    flex: 1 0 100%;
    gap: 0.4rem;
    min-width: 0;
    max-width: 100%;
    padding: 2px;
    overflow-x: auto;
  }

  li { display: flex; flex: 1 0 5rem; }

  .chat-card {
    grid-template-columns: minmax(0, 1fr);
    align-content: space-between;
    padding: 0.45rem 0.6rem;
  }

  .chat-card > :global(.avatar), .foot { display: none; }
  .reason { font-size: 0.78rem; }
  .strip { margin-top: 0.25rem; }
}

/* The strip stays in sight, so that it's always plain whose chat this is. */
@media (max-width: 800px) {
  .chats { display: contents; }
  ul { position: sticky; z-index: 4; top: 0; padding: 0.5rem 0.75rem; background: var(--desk); }
  .more { padding: 0 0.75rem 0.6rem; }
}

@media (max-width: 600px) {
  .chat-card { padding-inline: 0.45rem; }
  .reason { font-size: 0.7rem; line-height: 1.25; }
  .next-flag { width: 0.55rem; height: 0.55rem; padding: 0; font-size: 0; }
}
