.shapes { display: grid; grid-template-columns: repeat(auto-fit, minmax(4.5rem, 1fr)); gap: 0.4rem; }

.shapes label {
  --loaf-size: 2.5rem;
  position: relative;
  display: grid;
  grid-template-columns: 1fr;
  justify-items: center;
  gap: 0;
  padding: 0.35rem;
  border: 1px solid var(--border);
  border-radius: var(--radius);
  cursor: pointer;
}

.shapes input { position: absolute; inset: 0; width: 100%; height: 100%; margin: 0; opacity: 0; cursor: pointer; }
.shapes label:has(:checked) { border-color: var(--primary); background: var(--started-wash); font-weight: 600; }
.shapes label:has(:focus-visible) { outline: 2px solid var(--ring); }
.effect { margin: 0; }
