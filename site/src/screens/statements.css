.month-total { font-size: 1.4rem; }
.unpriced { max-width: none; }
