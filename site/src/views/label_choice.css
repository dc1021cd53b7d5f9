.labels { display: grid; grid-template-columns: auto minmax(0, 1fr); gap: 0.35rem 0.6rem; align-items: baseline; font-size: 0.875rem; outline: 0; }
.labels :global(.chip) { max-width: 100%; overflow-wrap: anywhere; }
.name { color: var(--muted-foreground); }
.summary { grid-column: 1 / -1; display: flex; gap: 0.5rem; justify-content: space-between; margin: 0; color: var(--muted-foreground); }

.option { display: flex; gap: 1rem; justify-content: space-between; width: 100%; }
.label-name { overflow-wrap: anywhere; }
.option small { color: var(--muted-foreground); white-space: nowrap; }
