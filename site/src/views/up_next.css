.up-next {
  --bar: #23303b;
  --glow: #b9d0e4;
  display: flex;
  gap: 0.9rem;
  align-items: center;
  min-height: 3.4rem;
  padding: 0.4rem 1rem;
  background: var(--bar);
  color: #fff;
  transition: background 0.4s;
}

.up-next[data-need="reply"] { --bar: #2b2118; --glow: #ffc48a; }
.up-next[data-need="promise_ahead"] { --bar: #2a2145; --glow: #cfbdff; }
.up-next[data-need="promise_due"] { --bar: #a81f27; --glow: #fff; }

.label {
  flex: none;
  color: var(--glow);
  font-size: 0.72rem;
  font-weight: 700;
  letter-spacing: 0.08em;
  text-transform: uppercase;
}

p {
  display: flex;
  flex: 1;
  flex-wrap: wrap;
  column-gap: 0.75rem;
  align-items: baseline;
  min-width: 0;
  margin: 0;
}

p strong {
  max-width: 100%;
  overflow: hidden;
  font-size: 1.25rem;
  text-overflow: ellipsis;
  white-space: nowrap;
}

p span { color: var(--glow); font-variant-numeric: tabular-nums; }

button { max-width: 40%; border-color: #fff5; background: none; color: #fff; }
button span { overflow: hidden; text-overflow: ellipsis; white-space: nowrap; }
button.is-first { background: #fff; color: #1d1a17; }
kbd { border-color: currentColor; background: none; color: inherit; opacity: 0.7; }

@media (max-width: 600px) {
  .up-next { gap: 0.6rem; padding-inline: 0.75rem; }
  .label { width: min-content; line-height: 1.2; }
  p strong { font-size: 1rem; }
  p span { flex-basis: 100%; font-size: 0.8rem; }
}
