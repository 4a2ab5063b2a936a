.sample {
  padding: 0.4rem 0.9rem;
  border: 1px dashed var(--input);
  border-radius: var(--radius);
  color: var(--muted-foreground);
  max-width: none;
}
