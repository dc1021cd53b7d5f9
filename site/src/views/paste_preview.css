.entries { margin: 0; padding: 0; list-style: none; }
.entry { display: grid; gap: 0.35rem; margin: 0; padding-block: 0.6rem; border-bottom: 1px solid var(--border); overflow-wrap: anywhere; }
.facts { display: flex; flex-wrap: wrap; gap: 0.3rem 0.4rem; align-items: center; }
small { color: var(--muted-foreground); }
.replaces { color: var(--blocked); }
