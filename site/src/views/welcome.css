.notice { margin: -0.5rem 0 1rem; padding-bottom: 0.75rem; border-bottom: 1px solid var(--border); color: var(--muted-foreground); font-size: 0.875rem; }

.welcome { display: grid; gap: 1rem; justify-items: center; max-width: 34rem; margin: 14dvh auto; text-align: center; }
.welcome > :global(svg) { width: 3rem; height: 3rem; color: var(--ready); }
.welcome h1 { margin: 0; font-size: 2.2rem; }
.welcome p { margin: 0; color: var(--muted-foreground); font-size: 1.05rem; }
