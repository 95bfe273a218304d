.time { font-weight: 600; }
.agent { color: var(--agent-ink); }
.customer { color: var(--customer-ink); }
