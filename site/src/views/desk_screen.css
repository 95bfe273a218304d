.desk {
  display: grid;
  grid-template-columns: clamp(15.5rem, 21vw, 18.5rem) minmax(0, 1fr);
  height: 100%;
  background: var(--desk);
}

.desk > :global(*) { min-height: 0; overflow-y: auto; }

@media (max-width: 1100px) {
  .desk { grid-template: auto minmax(0, 1fr) / minmax(0, 1fr); }
}

@media (max-width: 800px) {
  .desk { display: block; height: auto; min-height: 100%; }
  .desk > :global(*) { overflow-y: visible; }
}
