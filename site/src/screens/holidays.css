.holidays { display: grid; gap: 0.75rem; padding: 0; list-style: none; }
.holidays li { display: flex; flex-wrap: wrap; align-items: center; gap: 0.5rem 1.25rem; margin: 0; padding: 1rem; }
.about { flex: 1 1 12rem; overflow-wrap: anywhere; }
.about h2, .about p { margin: 0; }

/* A leaf from a tear-off calendar. */
.leaf {
  display: grid;
  width: 4rem;
  overflow: hidden;
  border: 1px solid var(--border);
  border-radius: 8px;
  color: inherit;
  text-align: center;
  text-decoration: none;
}

.leaf small { background: var(--primary); color: var(--primary-foreground); font-weight: 600; text-transform: uppercase; }
.leaf b { font: 700 1.9rem/1.5 var(--font-heading); }
