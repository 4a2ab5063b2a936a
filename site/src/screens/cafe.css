.planned { margin: 0; padding-inline-start: 1.25rem; color: var(--exception); }
.planned:empty { display: none; }
