.box { width: 100%; min-width: 0; padding-inline: 0.15rem; text-align: center; }
.box.changed { background: var(--exception-wash); font-weight: 700; }
.plan { margin: 0; color: var(--exception); }
