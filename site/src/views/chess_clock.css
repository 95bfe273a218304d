.chess-clock {
  display: flex;
  gap: 3px;
  padding: 3px;
  border-radius: 12px;
  background: var(--secondary);
}

button {
  display: grid;
  grid-template-columns: minmax(0, 1fr);
  gap: 0;
  justify-content: start;
  min-width: 7rem;
  max-width: 8.25rem;
  padding: 0.2rem 0.7rem;
  border-radius: 9px;
  color: var(--muted-foreground);
  text-align: start;
  transition: background 0.2s;
}

span { overflow: hidden; font-size: 0.72rem; text-overflow: ellipsis; white-space: nowrap; }
small { font-size: 0.72rem; }
time { font-size: 1.15rem; font-weight: 700; line-height: 1.15; }

.agent[aria-pressed="true"] {
  background: light-dark(#ffd9b3, #5a3410);
  color: light-dark(#6b3000, #ffdcb8);
}

.customer[aria-pressed="true"] {
  background: light-dark(#cfdeeb, #2f4354);
  color: light-dark(#23394d, #d9e7f3);
}

@media (max-width: 600px) {
  .chess-clock { flex: 1 0 100%; order: 1; }
  button { flex: 1; max-width: none; }
}
