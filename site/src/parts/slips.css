.stops { color: var(--muted-foreground); }
.slips { columns: 15rem; column-gap: 1rem; margin-top: 0.75rem; }

/* The mask gives the slip a torn edge along its bottom. */
.slip {
  margin: 0 0 1rem;
  padding: 0.85rem 0.6rem 1.2rem;
  border-top: 3px solid var(--primary);
  background: light-dark(#fff, #2b241e);
  box-shadow: inset 0 -14px 12px -8px light-dark(#e9dcc6, #3a3028);
  mask: conic-gradient(from -45deg at bottom, #0000, #000 1deg 89deg, #0000 90deg) 50% / 12px 100%;
  break-inside: avoid;
}

.slip.idle { border-top-color: var(--border); color: var(--muted-foreground); }
.slip h3 { margin: 0 0.4rem; font: 700 1.15rem/1.3 var(--font-heading); overflow-wrap: anywhere; }
.slip h3 a { color: inherit; text-decoration: none; }
.slip h3 a:hover { text-decoration: underline; }
.dated { margin: 0 0.4rem; font-weight: 600; }
.directions { display: block; margin-inline: 0.4rem; color: var(--muted-foreground); }
.slip ul { margin: 0.5rem 0 0; padding: 0; list-style: none; }
.slip li { margin: 0; border-top: 1px dashed var(--border); }

.line {
  display: grid;
  grid-template-columns: minmax(2rem, auto) 1fr;
  align-items: baseline;
  gap: 0.15rem 0.65rem;
  width: 100%;
  padding: 0.35rem 0.4rem;
  text-align: start;
}

.line:hover { background: var(--muted); }
.quantity { font-size: 1.1rem; font-variant-numeric: tabular-nums; text-align: end; }
.line .tag { grid-column: 2; justify-self: start; }

@media print {
  .stops { display: none; }
  .slip { border: 1px solid #888; box-shadow: none; mask: none; }
}
