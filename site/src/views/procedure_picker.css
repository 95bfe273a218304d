.picker { display: flex; flex-wrap: wrap; gap: 0.3rem 0.5rem; align-items: center; }
.assigned { flex: 1 1 32rem; min-width: 0; }
.another { --gap: 0.1rem; }
.swatch { min-width: 0; white-space: normal; overflow-wrap: anywhere; }

.tiles { display: grid; grid-template-columns: repeat(auto-fill, minmax(11rem, 1fr)); gap: 0.5rem; }

.tiles button {
  justify-content: start;
  height: auto;
  padding: 0.75rem;
  white-space: normal;
  text-align: start;
}
