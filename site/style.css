@import "stet/look";

@palette { color: #a04a16; gray: warm }

:root {
  --radius: 10px;
  --font-heading: "Iowan Old Style", "Palatino Linotype", Palatino, Georgia, "Liberation Serif", serif;
  --background: light-dark(#faf5ec, #1b1613);
  --card: light-dark(#fffdf9, #251f1a);
  --secondary: light-dark(#f2e8d8, #372d25);
  --muted: light-dark(#f4ecdd, #2c241e);
  --accent: light-dark(#f2e8d8, #372d25);
  --border: light-dark(#e6dac5, #3d332b);

  /* These keep their meanings on every screen. */
  --open: light-dark(#2d6a3e, #8fd0a0);
  --late: light-dark(#b02a1c, #ff9d8f);
  --late-wash: light-dark(#fbe6e0, #44231e);
  --exception: light-dark(#23568c, #9cc5f2);
  --exception-wash: light-dark(#e4eef9, #1f3045);
  --started-wash: light-dark(#f1e3cb, #3a2e21);
}

h1 { font-size: clamp(1.5rem, 4vw, 2.1rem); overflow-wrap: anywhere; }
h2 { font: 700 1.4rem/1.25 var(--font-heading); }
.brand { white-space: nowrap; font-family: var(--font-heading); font-size: 1.2rem; }

.tag {
  padding: 0.05rem 0.45rem;
  border-radius: 5px;
  background: var(--exception-wash);
  color: var(--exception);
  font-size: 0.78rem;
  font-weight: 600;
}

.tag.late { background: var(--late-wash); color: var(--late); }

.print-only { display: none; }

@media print {
  :root { color-scheme: light; --background: white; --card: white; }
  .no-print { display: none !important; }
  .print-only { display: revert; }

  /* A statement that's printed by itself is headed by the bakery's name, and not by the page's. */
  .shell:has(main > .statement > .letterhead) > header { display: none; }
}

:root:has(:modal) { overflow: hidden; }

/* A form hangs from the top, so that its fields stay under the pointer as it grows. */
dialog.paper { width: min(36rem, 100%); max-height: 92dvh; margin-top: 4dvh; padding-bottom: 0; }
dialog.paper:has(.beside) { width: min(60rem, 100%); }
dialog.paper h2 { margin: 0; }

/* A long form keeps its buttons in view. */
dialog.paper form > footer {
  position: sticky;
  bottom: 0;
  padding-block: 0.75rem 1rem;
  border-top: 1px solid var(--border);
  background: var(--popover);
}

/* At the bottom of the window, the last save's Undo would cover those buttons. */
dialog.paper .toasts { --toasts-inset: 1rem 1rem auto auto; }

/* On a narrow screen, what's too late may be out of sight. */
.reminder { flex: 1 1 100%; margin: 0; color: var(--late); }
@media (min-width: 60rem) { .reminder { display: none; } }

.problem { flex: 1 1 12rem; margin: 0; color: var(--late); font-weight: 600; }
.pair { display: grid; grid-template-columns: repeat(auto-fit, minmax(11rem, 1fr)); gap: 1rem; align-items: start; }
.named { display: inline-flex; align-items: center; gap: 0.5rem; font-weight: 600; vertical-align: middle; }

.bread-grid table { table-layout: fixed; min-width: 36rem; }
.bread-grid th:first-child { width: 25%; }
.bread-grid th:not(:first-child), .bread-grid td.day-cell { padding-inline: 0.2rem; text-align: center; }

/* All seven days fit across a phone. */
@media (max-width: 40rem) {
  .bread-grid table { min-width: 0; font-size: 0.8rem; }
  .bread-grid .loaf, .bread-grid .batch svg { display: none; }
  .bread-grid th:first-child, .bread-grid td:first-child { padding-inline-end: 0.2rem; }
  .bread-grid th:not(:first-child), .bread-grid td.day-cell { padding-inline: 1px; }
  .bread-grid th, .bread-grid th *, .bread-grid td.day-cell { font-size: 0.72rem; white-space: normal; }
  dialog.paper { max-width: calc(100% - 0.75rem); padding-inline: 0.85rem; }
}
