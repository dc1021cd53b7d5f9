h3 { margin: 0 0 0.25rem; color: var(--muted-foreground); font-size: 0.8rem; font-weight: 600; }
ul { margin: 0; padding: 0; list-style: none; }

li {
  display: flex;
  gap: 0.5rem;
  align-items: center;
  justify-content: space-between;
  min-height: 2.2rem;
  margin: 0;
  border-top: 1px solid var(--border);
  font-size: 0.9rem;
}

small { color: var(--duplicate); white-space: nowrap; }
