.wording {
  margin: 0;
  font-size: 1.05rem;
  line-height: 1.55;
  overflow-wrap: anywhere;
  white-space: pre-wrap;
}

.bubble {
  justify-self: start;
  align-self: start;
  padding: 0.7rem 1rem;
  border-radius: 16px 16px 16px 4px;
  background: var(--bubble);
}

.withheld { display: flex; flex-wrap: wrap; gap: 0.4rem 0.7rem; align-items: center; margin: 0; }
.withheld p { flex: 1 1 14rem; margin: 0; overflow-wrap: anywhere; }
.withheld button { background: var(--card); }

mark {
  padding: 0;
  border-bottom: 2px solid var(--ring);
  border-radius: 0;
  background: none;
  color: inherit;
  font-weight: 600;
}

.blank {
  padding: 0 0.35rem;
  border: 1px dashed var(--input);
  border-radius: 6px;
  color: var(--muted-foreground);
  font-size: 0.9em;
}

footer p {
  display: flex;
  gap: 0.5rem;
  align-items: center;
  margin: 0;
  padding: 0.55rem 1.25rem;
  font-size: 0.88rem;
}

footer :global(svg) { flex: none; }
.own span { overflow: hidden; text-overflow: ellipsis; white-space: nowrap; }
.own { background: var(--success-soft); color: var(--success); }
.warning { background: var(--warning-soft); color: var(--warning); }
