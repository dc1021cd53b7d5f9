.verdict { display: grid; gap: 0.85rem; }
.verdict p { margin: 0; }
.answer { font-size: 1.15rem; line-height: 1.5; overflow-wrap: anywhere; }
.answer :global(strong) { color: var(--ink); }

.leads {
  display: grid;
  grid-template-columns: repeat(auto-fill, minmax(17rem, 1fr));
  gap: 0.6rem;
  margin: 0;
  padding: 0;
  list-style: none;
}

.leads li { display: grid; margin: 0; }

.leads a {
  display: grid;
  grid-template-columns: minmax(0, 1fr) auto;
  gap: 0 0.5rem;
  align-items: center;
  padding: 0.55rem 0.85rem;
  border: 1px solid transparent;
  border-radius: var(--radius);
  background: var(--tint);
  color: inherit;
  text-decoration: none;
  overflow-wrap: anywhere;
}

.leads a:hover { border-color: var(--ink); }
.leads small { grid-column: 1; color: var(--ink); }
.leads :global(svg) { grid-area: 1 / 2 / 3; color: var(--ink); }
