.answer { --loaf-size: 3.5rem; display: flex; gap: 1rem; align-items: center; }
.answer h2, .answer p, .what { margin: 0; }

.story { margin: 1.25rem 0; padding: 0; list-style: none; }

.story li {
  position: relative;
  display: flex;
  justify-content: space-between;
  gap: 1rem;
  margin: 0 0 0 0.4rem;
  padding: 0 0 1rem 1.25rem;
  border-inline-start: 2px solid var(--border);
}

.story li:last-child { border-color: transparent; padding-bottom: 0; }

.story li::before {
  content: "";
  position: absolute;
  inset: 0.2rem auto auto -7px;
  width: 12px;
  height: 12px;
  border-radius: 50%;
  background: var(--primary);
}

.story li.missed::before { background: var(--card); box-shadow: inset 0 0 0 2px var(--late); }
.story small { display: block; width: fit-content; }
.story small:not(.tag) { color: var(--muted-foreground); }
.story small.carried { color: var(--exception); }
.what { font-weight: 600; }
.missed .what { text-decoration: line-through; }
.running { color: var(--muted-foreground); font-size: 1.2rem; }
li:last-child .running { color: var(--foreground); }
