@import "stet/look";

@palette { color: #2f6fed; gray: warm; buttons: ink }

:root {
  --radius: 10px;

  /* The agent's time is always orange and the customer's blue-gray, wherever they're shown. */
  --agent: light-dark(#ea7a1b, #f5a04f);
  --agent-ink: light-dark(#9c4a05, #fbbd7f);
  --customer: light-dark(#9fb4c7, #5d7488);
  --customer-ink: light-dark(#46607a, #a9bfd3);
  --promise: light-dark(#6b3fd4, #bba2fb);
  --bubble: light-dark(#e4edff, #1f3156);
  --desk: light-dark(#f6f3ee, #131211);
}

[data-color="blue"] { --thread: light-dark(#2f6fed, #6b9bff); }
[data-color="orange"] { --thread: light-dark(#e2582b, #ff8d66); }
[data-color="green"] { --thread: light-dark(#1a9a5c, #48c98a); }
[data-color="pink"] { --thread: light-dark(#e0448f, #f981b9); }
[data-color="violet"] { --thread: light-dark(#8250df, #b18cff); }
[data-color="teal"] { --thread: light-dark(#0e97a8, #43c8d8); }
[data-color="gold"] { --thread: light-dark(#c28a00, #e8b93c); }
[data-color="slate"] { --thread: light-dark(#64748b, #9aa8bb); }

.brand img { width: 1.5rem; height: 1.5rem; }

.eyebrow {
  margin: 0;
  font-size: 0.72rem;
  font-weight: 700;
  letter-spacing: 0.07em;
  text-transform: uppercase;
  color: var(--muted-foreground);
}

time { font-variant-numeric: tabular-nums; }

/* A procedure's title, after a dot of its color. */
.swatch { display: inline-flex; gap: 0.45rem; align-items: center; }

.swatch::before {
  content: "";
  flex: none;
  width: 0.65rem;
  height: 0.65rem;
  border-radius: 50%;
  background: var(--thread);
}

/* A screen that's read from top to bottom. */
.page {
  display: grid;
  gap: 1.5rem;
  grid-template-columns: minmax(0, 1fr);
  max-width: 70rem;
  margin-inline: auto;
  padding: 1.75rem 1rem 3rem;
}

.page > header {
  display: flex;
  flex-wrap: wrap;
  gap: 0.75rem;
  align-items: center;
  justify-content: space-between;
}
