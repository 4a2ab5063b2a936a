.sample {
  max-width: none;
  margin-block: -1rem 1.25rem;
  padding: 0.3rem 0.9rem;
  border-radius: var(--radius);
  background: var(--muted);
  color: var(--muted-foreground);
  text-align: center;
}

.clock-behind { max-width: none; }
