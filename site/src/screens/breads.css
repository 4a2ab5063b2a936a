/* The columns take what they need, so that all six fit a tablet. */
.breads :global(table) { table-layout: auto; min-width: 0 !important; }
.breads :global(:is(th, td)) { min-width: 0; }

@media (min-width: 40.01rem) and (max-width: 60rem) {
  .breads :global(:is(th, td)) { padding-inline: 0.3rem !important; font-size: 0.8rem; }
  .breads :global(td button) { padding-inline: 0.3rem; }
  .breads :global(td.wrap) { min-width: 6rem; }
}
