.letterhead { margin-bottom: 1rem; padding-bottom: 0.75rem; border-bottom: 1px solid var(--border); }
.letterhead b { font: 700 1.6rem/1.25 var(--font-heading); overflow-wrap: anywhere; }
.statement > header { display: flex; align-items: start; justify-content: space-between; gap: 1rem; }
.statement h2, .address { margin: 0; overflow-wrap: anywhere; }
.statement h3 { margin: 1.5rem 0 0.5rem; font-size: 1rem; break-after: avoid; }
.about { display: grid; align-content: start; text-align: end; }
.due, .corrected { max-width: none; margin: 0.75rem 0 0; text-align: end; }
.due { font-size: 1.2rem; }
.terms { max-width: none; margin: 0.15rem 0 0; text-align: end; overflow-wrap: anywhere; break-before: avoid; }

/* Every column has to fit across a phone, and across the paper. */
.statement :global(:is(table, th, td)) { min-width: 0; }
.statement :global(td) { overflow-wrap: break-word; }

@media (max-width: 40rem) {
  .statement :global(:is(th, td)) { padding-inline: 0.2rem; font-size: 0.75rem; }
}

@media print {
  .statement :global(:is(th, td)) { height: auto; padding-block: 1px; font-size: 9pt; }
}
