.actions { --gap: 0.25rem; }
