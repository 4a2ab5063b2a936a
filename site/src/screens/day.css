.day {
  display: grid;
  grid-template-columns: minmax(0, 6fr) minmax(0, 5fr);
  align-items: start;
  gap: 2rem;
}

.day :global(h2) { margin: 0 0 0.15rem; }
.jump { width: auto; }

@media (max-width: 52rem) { .day { grid-template-columns: minmax(0, 1fr); } }

/* The driver and the bakers each get a sheet of their own. */
@media print {
  .day { display: block; }
  .day :global(.baking) { break-before: page; }
}
