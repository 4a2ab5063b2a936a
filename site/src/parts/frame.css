/* The bar drops its clock and then its icons, before it would run out of room. */
@media screen and (max-width: 70rem) { .clock { display: none; } }
@media (min-width: 48.01rem) and (max-width: 60rem) { nav :global(svg) { display: none; } }
