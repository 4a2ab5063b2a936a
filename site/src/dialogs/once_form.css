.amounts { margin: 0; padding: 0; list-style: none; }

.amounts li {
  --loaf-size: 2rem;
  display: flex;
  align-items: center;
  gap: 0.6rem;
  margin: 0;
  padding-block: 0.25rem;
  border-top: 1px solid var(--border);
}

.what { flex: 1; min-width: 0; overflow-wrap: anywhere; }
.what .tag { margin-inline-start: 0.5rem; white-space: nowrap; }
.whole { display: block; color: var(--exception); }
.stepper { display: flex; gap: 0.25rem; }
.stepper input { width: 3.75rem; font-weight: 600; text-align: center; }
.changed input { background: var(--exception-wash); }
