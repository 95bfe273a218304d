.reminder {
  --tone: var(--promise);
  display: flex;
  flex-wrap: wrap;
  gap: 0.4rem 0.7rem;
  align-items: center;
  padding: 0.5rem 0.75rem;
  border-radius: 12px;
  background: color-mix(in oklab, var(--tone) 10%, var(--card));
}

.reminder.is-due { --tone: var(--destructive); }
.reminder.quiet { --tone: var(--customer-ink); }
.reminder :global(button) { background: var(--card); }
.row { --gap: 0.4rem; }
.reply { flex-basis: 100%; }

p { display: grid; flex: 1 1 9rem; margin: 0; line-height: 1.3; overflow-wrap: anywhere; }
strong { color: var(--tone); font-size: 1.05rem; font-variant-numeric: tabular-nums; }
small { color: var(--muted-foreground); }

.reminder > svg {
  width: 2.25rem;
  height: 2.25rem;
  rotate: -90deg;
  fill: none;
  stroke: var(--tone);
  stroke-width: 5;
}

.track { opacity: 0.2; }
.left { transition: stroke-dasharray 1s linear; }
