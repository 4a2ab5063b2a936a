.beside { display: grid; gap: 1.25rem; }

@media (min-width: 60rem) {
  .beside { grid-template-columns: minmax(0, 1fr) 18rem; align-items: start; gap: 1.75rem; }
  aside { position: sticky; top: 0; }
}

.review { display: grid; gap: 0.5rem; }
.review p { margin: 0; }
.in-time { margin: 0; color: var(--open); font-weight: 600; }
.in-time :global(svg), h3 :global(svg) { margin-inline-end: 0.4em; }

.too-late {
  padding: 0.75rem 1rem;
  border-inline-start: 4px solid var(--late);
  border-radius: 6px;
  background: var(--late-wash);
}

.too-late h3 { margin: 0; color: var(--late); font-size: 1rem; }
.too-late ul { margin: 0.5rem 0 0.75rem; padding: 0; list-style: none; }
.too-late li { display: grid; margin: 0 0 0.4rem; }
.too-late label { font-weight: 600; }
.too-late .charged { margin-bottom: 0.75rem; }
