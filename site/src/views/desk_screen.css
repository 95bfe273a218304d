.desk { display: grid; grid-template-columns: 18.5rem minmax(0, 1fr); height: 100%; background: var(--desk); }
.desk > :global(*) { min-height: 0; overflow-y: auto; }

@media (max-width: 1100px) {
  .desk { display: block; height: auto; min-height: 100%; }
}
