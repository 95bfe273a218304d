.threads {
  --lane: 1.25rem;
  /* How far down its row a knot is. */
  --knot: 1.3rem;
  position: relative;
  display: grid;
  flex: none;
  grid-auto-flow: column;
  /* The lanes close up when there are many, to leave room for the steps. */
  grid-auto-columns: minmax(0, var(--lane));
  max-width: 33%;
}

.thread { position: relative; }

.from-above::before,
.goes-on::before {
  content: "";
  position: absolute;
  top: var(--knot);
  bottom: calc(100% - var(--knot));
  left: calc(50% - 2px);
  width: 4px;
  background: var(--thread);
}

.from-above::before { top: 0; }
.goes-on::before { bottom: 0; }

.knot::after {
  content: "";
  position: absolute;
  z-index: 2;
  top: calc(var(--knot) - 6px);
  left: calc(50% - 6px);
  box-sizing: border-box;
  width: 12px;
  height: 12px;
  border: 3px solid var(--thread);
  border-radius: 50%;
  background: var(--card);
  transition: background 0.3s;
}

.is-done .knot::after { background: var(--thread); box-shadow: 0 0 0 2px var(--card); }

.tie {
  position: absolute;
  z-index: 1;
  inset: calc(var(--knot) - 11px) -1px auto;
  box-sizing: border-box;
  height: 22px;
  border: 2px solid var(--foreground);
  border-radius: 11px;
  background: var(--card);
}

@media (max-width: 600px) {
  .threads { --lane: 1rem; }
  .tie { inset-inline: -3px; }
}
