.fields {
  display: grid;
  flex: 1;
  gap: 0.5rem;
  grid-template-columns: minmax(0, 1fr);
  min-width: 0;
  padding-block: 0.4rem;
}

.top { display: flex; gap: 0.5rem; align-items: center; }
.top input { flex: 1; min-width: 0; font-weight: 600; }

.kind {
  display: flex;
  flex: none;
  gap: 0.35rem;
  align-items: center;
  min-width: 5rem;
  font-weight: 600;
}

textarea { min-height: 2.4rem; }
small { color: var(--muted-foreground); }
.blanks { display: flex; flex-wrap: wrap; gap: 0.3rem; align-items: center; }
.inline { display: flex; gap: 0.5rem; align-items: center; }
.inline input { width: 5rem; }
.inline select { width: auto; min-width: 0; }
.alert { margin: 0; }
