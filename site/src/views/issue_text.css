.text {
  max-height: 28rem;
  padding: 0.85rem 1rem;
  overflow-y: auto;
  border: 1px solid var(--border);
  border-radius: var(--radius);
  background: var(--card);
  font-size: 0.9rem;
  line-height: 1.65;
}

.text:empty { display: none; }
p { min-height: 0.6em; margin: 0; overflow-wrap: anywhere; white-space: pre-wrap; }
.skipped { color: var(--muted-foreground); font-family: ui-monospace, monospace; font-size: 0.85em; }
a { color: inherit; }

mark { padding: 0.1em 0; border-radius: 0; background: none; color: inherit; }
mark[data-tone="link"] { background: var(--blocked-tint); color: var(--blocked); font-weight: 600; }
mark[data-tone="duplicate"] { background: var(--duplicate-tint); color: var(--duplicate); font-weight: 600; }
mark[data-tone="support"] { background: light-dark(#e7f0fb, #192a3f); }
mark[data-tone="state"] { background: var(--muted); }
mark[data-tone="unlinked"] { color: var(--muted-foreground); text-decoration: underline dotted; }
