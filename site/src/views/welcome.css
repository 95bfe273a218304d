.welcome {
  display: grid;
  grid-template-columns: minmax(0, 1fr) minmax(0, 29rem);
  gap: 2.25rem 4rem;
  align-content: safe center;
  align-items: center;
  min-height: 100%;
  padding: 2rem max(1.25rem, 50% - 33rem);
  background: var(--desk);
}

.pitch { display: grid; gap: 1.5rem; }

h1 {
  margin: 0;
  font-size: clamp(2.2rem, 5vw, 3.6rem);
  letter-spacing: -0.035em;
  line-height: 1.03;
}

.lead {
  max-width: 31rem;
  margin: 0;
  color: var(--muted-foreground);
  font-size: 1.15rem;
  line-height: 1.5;
}

.start { display: grid; gap: 0.45rem; max-width: 21rem; }
.start .primary { height: 3rem; font-size: 1.05rem; }

figure {
  display: block;
  margin: 0;
  padding: 1rem 1.25rem 0.75rem;
  border: 1px solid var(--border);
  border-radius: 16px;
  background: var(--card);
  box-shadow: 0 24px 50px -28px #0006;
}

figcaption {
  display: flex;
  flex-wrap: wrap;
  gap: 0.2rem 0.8rem;
  margin: 0 0 0.6rem;
  color: var(--foreground);
  font-size: 0.88rem;
}

figcaption strong { flex-basis: 100%; font-size: 1rem; }
.line { display: flex; gap: 0.6rem; align-items: center; height: 2rem; white-space: nowrap; }
.line > :global(.threads) { --knot: 1rem; align-self: stretch; margin-inline-end: 0.4rem; }
.line small { margin-inline-start: auto; color: var(--muted-foreground); }

.rules {
  display: grid;
  grid-column: 1 / -1;
  grid-template-columns: repeat(auto-fit, minmax(14rem, 1fr));
  gap: 1.25rem 2.5rem;
  margin: 0;
  padding: 0;
  color: var(--muted-foreground);
  list-style: none;
}

.rules li { margin: 0; }

.rules h2 {
  display: flex;
  gap: 0.45rem;
  align-items: center;
  margin: 0 0 0.25rem;
  color: var(--foreground);
  font-size: 1rem;
}

@media (max-width: 860px) {
  .welcome { grid-template-columns: minmax(0, 1fr); }
}
