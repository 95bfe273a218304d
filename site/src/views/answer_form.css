form { display: flex; flex-flow: row; gap: 0.4rem; max-width: 30rem; }
input { flex: 1; width: 6rem; min-width: 0; }
.choices { display: flex; flex-wrap: wrap; gap: 0.4rem; }
.choices button { border: 1px solid var(--input); border-radius: 2rem; background: var(--card); }
.choices button:hover { background: var(--secondary); }
.choices button[aria-pressed="true"] { background: var(--foreground); color: var(--card); }
.problem { margin: 0; color: var(--destructive); font-size: 0.88rem; }
