.inside { display: grid; gap: 0.7rem; grid-template-columns: minmax(0, 1fr); padding: 0.1rem 0.75rem 0.85rem; }
.buttons { --gap: 0.4rem; }
.buttons:not(:has(*)) { display: none; }
