.total { color: var(--muted-foreground); }
.total b { color: var(--foreground); }

.bakes {
  margin: 0.75rem 0 0;
  padding: 0 1rem;
  list-style: none;
  border: 1px solid var(--border);
  border-radius: var(--radius);
  background: var(--card);
}

.bake {
  --loaf-size: 2.75rem;
  display: grid;
  grid-template-columns: auto 1fr auto;
  gap: 0.35rem 0.75rem;
  margin: 0;
  padding-block: 0.75rem;
  break-inside: avoid;
}

.bake + .bake { border-top: 1px solid var(--border); }
.bake h3 { margin: 0; font-size: 1rem; overflow-wrap: anywhere; }
.count { display: grid; align-content: start; text-align: end; white-space: nowrap; }
.count small { color: var(--muted-foreground); }
.drawing, .overruled { grid-column: 2 / -1; }

.overruled {
  margin: 0;
  color: var(--late);
  font-size: 0.85rem;
  font-weight: 600;
}

.overruled :global(svg), .cutoff :global(svg) { margin-inline-end: 0.3em; }
.cutoff { display: block; color: var(--muted-foreground); }
.cutoff.open { color: var(--open); }
