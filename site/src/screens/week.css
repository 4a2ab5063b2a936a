.batch {
  position: relative;
  display: grid;
  padding: 0.25rem;
  border-radius: 6px;
  color: inherit;
  line-height: 1.25;
  text-decoration: none;
}

.batch b { font-size: 1.05rem; }
.batch small { color: var(--muted-foreground); }
.batch:hover { box-shadow: inset 0 0 0 1px var(--primary); }
.batch.started { background: var(--started-wash); }
.batch.overruled { background: var(--late-wash); color: var(--late); }
.batch :global(svg) { position: absolute; inset: 4px 4px auto auto; width: 12px; height: 12px; opacity: 0.7; }

.doughs time { width: 4.5rem; flex: none; font-weight: 600; text-align: end; }
.doughs li > div { flex: 1; }
.doughs .tag { width: fit-content; }

@media (max-width: 40rem) {
  .batch { padding-inline: 0; }
  .batch small { font-size: 0.62rem; white-space: nowrap; }
}
