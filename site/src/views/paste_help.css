dl { display: block; margin: 0; font-size: 0.875rem; }
dt { color: var(--foreground); font-weight: 600; }
dd { margin: 0.1rem 0 0.75rem; color: var(--muted-foreground); line-height: 1.8; }
code { color: var(--foreground); white-space: nowrap; }
