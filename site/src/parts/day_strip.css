.strip {
  display: grid;
  grid-template-columns: auto repeat(7, minmax(0, 1fr)) auto;
  align-items: center;
  gap: 0.4rem;
}

.tile {
  display: grid;
  grid-template-columns: 1fr auto;
  align-items: baseline;
  padding: 0.45rem 0.7rem;
  border: 1px solid var(--border);
  border-radius: var(--radius);
  background: var(--card);
  color: inherit;
  text-decoration: none;
}

.tile.started { background: var(--started-wash); }
.tile:hover { border-color: var(--primary); }
.tile[aria-current] { border-color: var(--primary); box-shadow: 0 0 0 1.5px var(--primary); }
.weekday { font-weight: 600; }
.date { font: 700 1.35rem/1.2 var(--font-heading); }
.pieces, .state { grid-column: 1 / -1; color: var(--muted-foreground); }
.state { overflow: hidden; text-overflow: ellipsis; white-space: nowrap; }
.state.holiday { color: var(--exception); font-weight: 600; }

@media (max-width: 52rem) {
  .strip { grid-template-columns: 1.5rem repeat(7, minmax(0, 1fr)) 1.5rem; gap: 0.15rem; }
  .strip .button { min-width: 0; width: 1.5rem; padding: 0; }
  .tile { grid-template-columns: 1fr; justify-items: center; padding: 0.35rem 0; font-size: 0.72rem; }
  .tile:has(.holiday) { background: var(--exception-wash); }
  .state { display: none; }
}

@media print { .strip { display: none; } }
