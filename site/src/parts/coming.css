.quantity { display: block; width: 100%; padding: 0.35rem; border-radius: 6px; text-align: center; }
.quantity:hover { box-shadow: inset 0 0 0 1px var(--primary); }
.started { background: var(--started-wash); color: inherit; }
.quantity.exception { background: var(--exception-wash); color: var(--exception); font-weight: 700; }
.quantity.late { background: var(--late-wash); color: var(--late); font-weight: 700; }
.key { display: flex; flex-wrap: wrap; gap: 0.4rem; }
