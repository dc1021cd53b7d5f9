.map { display: grid; grid-template-columns: minmax(0, 1fr); gap: 0.4rem; margin: 0; }
.map :global(.zoomable-frame) {
  border: 1px solid var(--border);
  border-radius: var(--radius);
  background: radial-gradient(var(--border) 1px, transparent 1px) 0 0 / 18px 18px, var(--paper);
}

/* In a narrow window, the frame has room for the zoomed map, and the buttons go below it. */
@media (max-width: 62rem) {
  .map :global(.zoomable-frame) { height: auto; min-height: var(--frame-height); }
  .map :global(.zoomable-buttons) { position: static; justify-content: end; margin-top: 0.4rem; }
}

figcaption { color: var(--muted-foreground); font-size: 0.8rem; }

.picture { position: relative; container-type: inline-size; max-width: 100%; margin-inline: auto; }
.scaled { position: absolute; top: 0; left: 0; transform-origin: 0 0; }
.scaled > svg { display: block; width: 100%; }

.arrow { color: light-dark(#dba27c, #96603c); }
.arrow.over { color: light-dark(#d3cfc7, #45423d); }
.shaft { fill: none; stroke: currentColor; }
.fix .shaft { stroke-dasharray: 6 4; }
.tip { fill: currentColor; }

.node {
  --edge: light-dark(#d6d0c4, #4a463f);

  position: absolute;
  display: grid;
  grid-template-columns: minmax(0, 1fr);
  gap: 0.2em;
  align-content: start;
  padding: 0.5em 0.65em;
  border: 1px solid var(--edge);
  border-radius: 0.6em;
  background: var(--card);
  color: var(--foreground);
  text-decoration: none;
}

.node[data-standing] { --edge: var(--ink); background: var(--tint); }
.node[data-status="missing"] { border-style: dashed; }
.node:hover { --edge: var(--ink); }
.node[aria-current] { --edge: var(--foreground); outline: 1px solid var(--foreground); }
.node.over:not(:hover, :focus-visible, [aria-current]) { opacity: 0.5; }

/* Duplicates show as more cards in the pile. */
.node.folded {
  box-shadow:
    0.25em 0.25em 0 -1px var(--duplicate-tint), 0.25em 0.25em 0 0 var(--duplicate),
    0.5em 0.5em 0 -1px var(--duplicate-tint), 0.5em 0.5em 0 0 var(--duplicate);
}

.head { display: flex; gap: 0.35em; align-items: center; color: var(--muted-foreground); font-size: 0.75em; white-space: nowrap; }
.head :global(svg) { width: 1.1em; height: 1.1em; }
.id { overflow: hidden; text-overflow: ellipsis; }
.state { color: var(--ink); font-weight: 600; }
.duplicates, .people { display: inline-flex; gap: 0.2em; align-items: center; font-weight: 600; }
.duplicates { color: var(--duplicate); }
.people { margin-inline-start: auto; color: var(--foreground); }

.title {
  display: -webkit-box;
  overflow: hidden;
  font-size: 0.85em;
  font-weight: 600;
  line-height: 1.25;
  overflow-wrap: anywhere;
  -webkit-box-orient: vertical;
  -webkit-line-clamp: 2;
}

@media (prefers-reduced-motion: no-preference) {
  .node { transition: opacity 400ms, background-color 400ms; }
}
