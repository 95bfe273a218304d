.messages {
  display: flex;
  flex-direction: column;
  gap: 0.35rem;
  height: clamp(11rem, 36vh, 24rem);
  margin-top: 0.5rem;
  padding: 0.65rem;
  overflow-y: auto;
  border: 1px solid var(--border);
  border-radius: 12px;
  background: var(--card);
}

p {
  max-width: 88%;
  margin: 0;
  padding: 0.4rem 0.65rem;
  border-radius: 13px;
  font-size: 0.85rem;
  line-height: 1.35;
  overflow-wrap: anywhere;
}

[data-speaker="customer"] {
  align-self: start;
  border-end-start-radius: 3px;
  background: var(--secondary);
}

[data-speaker="agent"] { align-self: end; border-end-end-radius: 3px; background: var(--bubble); }

[data-speaker="coach"] {
  align-self: center;
  background: var(--warning-soft);
  color: var(--warning);
  text-align: center;
}

.latest {
  display: none;
  padding: 0.5rem 0.75rem;
  border-top: 1px solid var(--border);
  background: var(--secondary);
  font-size: 0.85rem;
}

@media (max-width: 800px) {
  .latest { display: block; }
}
