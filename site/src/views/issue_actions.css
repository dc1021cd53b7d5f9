.actions { --gap: 0.25rem; }

/* On a phone the buttons go below the title, and lose their icons to save room. */
@media (max-width: 44rem) {
  .actions { order: 1; margin-top: 0.35rem; }
  .actions > button:not(.icon) :global(svg) { display: none; }
}
