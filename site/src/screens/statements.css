.summary { justify-content: space-between; }
.month-total { margin: 0; font-size: 1.4rem; }
.unpriced { max-width: none; }
.on-paper > :global(.statement) { break-before: page; }
