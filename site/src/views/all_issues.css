header { margin-bottom: 1rem; }
h1 { margin: 0; font-size: 2.1rem; }
.duplicates { display: block; margin-inline-start: 1.4rem; color: var(--duplicate); white-space: normal; }
