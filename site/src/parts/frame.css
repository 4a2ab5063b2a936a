/* The bar drops its clock, its icons and then its padding, before it would run out of room. */
@media screen and (max-width: 78rem) { .clock { display: none; } }
@media (min-width: 48.01rem) and (max-width: 68rem) { nav :global(svg) { display: none; } }
@media screen and (min-width: 48.01rem) and (max-width: 56rem) {
  .shell > header { padding-inline: 0.75rem; column-gap: 0.75rem; }
  nav :global(a) { padding-inline: 0.4rem; }
}
