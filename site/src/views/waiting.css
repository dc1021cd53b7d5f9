p { margin: 0; font-size: 0.875rem; }
.share { display: grid; gap: 0.4rem; }
ul { display: flex; flex-wrap: wrap; gap: 0.3rem; margin: 0; padding: 0; list-style: none; }

li {
  display: flex;
  gap: 0.3rem;
  align-items: center;
  margin: 0;
  padding: 2px 0.55rem 2px 2px;
  border: 1px solid var(--border);
  border-radius: 1rem;
  font-size: 0.8rem;
  overflow-wrap: anywhere;
}

li :global(.avatar) { width: 1.25rem; height: 1.25rem; font-size: 0.65rem; }
.repeat { border-style: dashed; color: var(--muted-foreground); }
.repeat :global(.avatar) { opacity: 0.35; filter: grayscale(1); }
