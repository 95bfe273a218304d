.kind { display: inline-flex; flex: none; color: var(--muted-foreground); }
