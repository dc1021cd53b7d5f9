@import "stet/look";

@palette { color: #0f7a55; gray: warm; buttons: ink }

:root {
  --radius: 10px;
  --font-heading: "Iowan Old Style", Charter, "Palatino Linotype", Georgia, serif;
  --top-height: 3.5rem;

  --paper: light-dark(#f8f6f1, #161513);
  --ready: light-dark(#0b7350, #56d6a2);
  --ready-tint: light-dark(#e4f5ec, #14301f);
  --yours: light-dark(#1a5fb4, #8ab8f5);
  --yours-tint: light-dark(#e6effb, #16283f);
  --blocked: light-dark(#b1470f, #f5a471);
  --blocked-tint: light-dark(#fdeee2, #3a2213);
  --duplicate: light-dark(#6a46b8, #bfa8f5);
  --duplicate-tint: light-dark(#efe9fb, #2a2142);
}

/* The frame */

.top {
  position: sticky;
  top: 0;
  z-index: 5;
  display: flex;
  gap: 0.5rem;
  align-items: center;
  height: var(--top-height);
  padding-inline: 1.25rem;
  border-bottom: 1px solid var(--border);
  background: var(--background);
}

.top .name {
  display: flex;
  gap: 0.5rem;
  align-items: center;
  color: inherit;
  font: 700 1.1rem var(--font-heading);
  text-decoration: none;
  white-space: nowrap;
  margin-inline-end: 0.75rem;
}

.top .name svg { color: var(--ready); }

.body { display: grid; grid-template-columns: minmax(0, 1fr) 23rem; }
.body > main { width: 100%; max-width: 76rem; margin-inline: auto; padding: 1.5rem 2rem 4rem; }

.body > aside {
  position: sticky;
  top: var(--top-height);
  display: grid;
  grid-template-columns: minmax(0, 1fr);
  gap: 1.75rem;
  align-content: start;
  height: calc(100dvh - var(--top-height));
  padding: 1.5rem 1.25rem;
  overflow-y: auto;
  border-inline-start: 1px solid var(--border);
  background: var(--paper);
}

h2 { font: 700 1.3rem var(--font-heading); }
section > h2 { margin: 0; scroll-margin-top: calc(var(--top-height) + 1rem); }

/* The ranking goes below the issue when there's no room beside it, so the bar gets a link to it. */
.top .to-ranking { display: none; }

@media (max-width: 62rem) {
  .top { gap: 0.125rem; padding-inline: 0.75rem; }
  .top .ghost { padding-inline: 0.6rem; }
  .top .name { margin-inline-end: 0.25rem; }
  .top .to-ranking { display: inline-flex; }
  .top .words, .top .redo { display: none; }
  .body { grid-template-columns: minmax(0, 1fr); }
  .body > main { padding: 1rem 1rem 2rem; }
  .body > aside { position: static; height: auto; border: 0; scroll-margin-top: var(--top-height); }
}

/* Faces */

.faces { display: inline-flex; align-items: center; }
.faces .avatar { width: 1.35rem; height: 1.35rem; margin-inline-end: -0.2rem; outline: 2px solid var(--card); font-size: 0.65rem; }
.faces .more { margin-inline-start: 0.45rem; color: var(--muted-foreground); font-size: 0.75rem; }

/* An issue's status sets the colors of whatever stands for it. */

[data-status] { --ink: var(--muted-foreground); --tint: var(--muted); }
[data-status="blocked"] { --ink: var(--blocked); --tint: var(--blocked-tint); }
[data-status="duplicate"], [data-status="stray"] { --ink: var(--duplicate); --tint: var(--duplicate-tint); }

/* A ready task is green only if it's free. */
[data-standing="free"] { --ink: var(--ready); --tint: var(--ready-tint); }
[data-standing="yours"] { --ink: var(--yours); --tint: var(--yours-tint); }
[data-standing="taken"] { --ink: light-dark(#59544b, #bdb7ac); --tint: light-dark(#eeebe4, #2b2925); }

.pill {
  padding: 0.15rem 0.6rem;
  border-radius: 1rem;
  background: var(--tint);
  color: var(--ink);
  font-size: 0.8rem;
  font-weight: 600;
  white-space: nowrap;
}

.tag {
  display: inline-flex;
  gap: 0.3rem;
  align-items: center;
  padding: 0.1rem 0.5rem;
  border: 1px solid var(--border);
  border-radius: 0.35rem;
  color: var(--muted-foreground);
  font-size: 0.8rem;
  overflow-wrap: anywhere;
}

.tag.holder { color: var(--foreground); }

.status-icon { display: inline-flex; flex: none; color: var(--ink); }
.issue-number { color: inherit; font-weight: 600; }

.issue-link { display: inline-flex; gap: 0.4rem; align-items: baseline; color: inherit; text-decoration: none; overflow-wrap: anywhere; }
.issue-link .status-icon { translate: 0 0.15em; }
.issue-link:hover { text-decoration: underline; }
.issue-link.over { color: var(--muted-foreground); }

/* The dialogs that have a text on one side, and how it was read on the other */

dialog.workbench { width: min(62rem, 100vw - 1.5rem); max-width: none; }
.workbench form { max-width: none; }
.workbench .sides { display: grid; grid-template-columns: repeat(2, minmax(0, 1fr)); gap: 1.25rem; height: min(28rem, 62dvh); }
.workbench textarea { height: 100%; max-height: none; field-sizing: fixed; resize: none; font: 0.85rem/1.5 ui-monospace, monospace; }
.workbench .reading { display: grid; grid-template-columns: minmax(0, 1fr); gap: 0.75rem; align-content: start; overflow-y: auto; }
.workbench footer { align-items: center; justify-content: end; }
.workbench footer .lead { margin-inline-end: auto; }

/* Messages stay in front of a dialog, so they move to the top, away from its buttons. */
.app:has(dialog.workbench) .toasts { --toasts-inset: 0.5rem 1rem auto auto; }

@media (max-width: 44rem) {
  .workbench .sides { grid-template: repeat(2, minmax(0, 1fr)) / minmax(0, 1fr); gap: 0.75rem; }
  .workbench footer { flex-wrap: wrap; }
  .workbench footer .lead { flex: 1 0 100%; }
}

/* Finding an issue */

dialog.picker { width: min(34rem, 100vw - 1.5rem); margin-top: 12dvh; }
.picker input { width: 100%; }
.picker [role="listbox"] { max-height: min(22rem, 50dvh); overflow-y: auto; }
