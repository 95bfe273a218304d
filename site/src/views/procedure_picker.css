.tiles { display: grid; grid-template-columns: repeat(auto-fill, minmax(11rem, 1fr)); gap: 0.5rem; }

.tiles button {
  justify-content: start;
  height: auto;
  padding: 0.75rem;
  white-space: normal;
  text-align: start;
}
