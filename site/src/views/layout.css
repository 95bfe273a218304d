header { padding-inline: 1rem; }
main { display: flex; flex-direction: column; height: calc(100dvh - var(--look-bars)); padding: 0; }
.screen { position: relative; flex: 1; min-height: 0; overflow-y: auto; }
