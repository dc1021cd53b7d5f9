section { display: grid; gap: 0.35rem; }
.total { margin: 0; color: var(--muted-foreground); font-size: 0.875rem; }
.tasks { display: grid; gap: 0.5rem; margin: 0.35rem 0 0; padding: 0; list-style: none; }
.tasks li { margin: 0; }

.task {
  position: relative;
  display: grid;
  grid-template-columns: 3rem minmax(0, 1fr);
  gap: 0.3rem 0.6rem;
  padding: 0.65rem 0.75rem 0.8rem 0.6rem;
  overflow: hidden;
  border: 1px solid var(--border);
  border-radius: var(--radius);
  background: var(--card);
  color: inherit;
  text-decoration: none;
}

.task:hover, .task[aria-current] { border-color: var(--ink); }
.task[aria-current] { background: var(--tint); }

.count { grid-row: span 2; display: grid; align-content: center; text-align: center; line-height: 1.1; }
.count b { color: var(--ink); font-size: 1.6rem; font-variant-numeric: tabular-nums; }
.count small { color: var(--muted-foreground); font-size: 0.7rem; }
.title { font-weight: 600; line-height: 1.3; overflow-wrap: anywhere; }
.detail { display: flex; flex-wrap: wrap; gap: 0.25rem 0.5rem; align-items: center; justify-content: space-between; }
.about { color: var(--muted-foreground); font-size: 0.8rem; }
.note { flex-basis: 100%; color: var(--ink); font-size: 0.8rem; font-weight: 600; overflow-wrap: anywhere; }
.stalled { --ink: var(--blocked); --tint: var(--blocked-tint); border-style: dashed; }

.bar { position: absolute; inset: auto auto 0 0; height: 3px; background: var(--ink); }

@media (prefers-reduced-motion: no-preference) {
  .bar { transition: width 400ms; }
}
