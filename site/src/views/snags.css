.snags { display: grid; gap: 0.5rem; margin: 0; padding: 0; list-style: none; font-size: 0.875rem; }
.snags li { display: flex; gap: 0.5rem; margin: 0; }
.snags :global(svg) { flex: none; margin-top: 0.2em; color: var(--blocked); }
