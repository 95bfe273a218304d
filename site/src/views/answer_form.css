form { display: flex; flex-flow: row; gap: 0.4rem; max-width: 30rem; }
input { flex: 1; width: 6rem; min-width: 0; }
.choices { display: flex; flex-wrap: wrap; gap: 0.4rem; }
.choices button { border: 1px solid var(--input); border-radius: 2rem; background: var(--card); }
.choices button:hover { background: var(--secondary); }
.choices button[aria-pressed="true"] { background: var(--foreground); color: var(--card); }
.problem { margin: 0; color: var(--destructive); font-size: 0.88rem; overflow-wrap: anywhere; }
.refusal { display: flex; flex-wrap: wrap; gap: 0.4rem 0.7rem; align-items: center; }

.hint {
  display: block;
  justify-self: start;
  padding: 0.35rem 0.7rem;
  border: 1px dashed var(--input);
  border-radius: 10px;
  color: var(--muted-foreground);
  font-size: 0.88rem;
  text-align: start;
  overflow-wrap: anywhere;
}

.hint:hover { background: var(--muted); }
.hint strong { display: inline-block; color: var(--foreground); }

.hint span {
  margin-inline-start: 0.6rem;
  color: var(--primary-text);
  font-weight: 600;
  white-space: nowrap;
}
