.choice { min-height: 80px; border-top: 4px solid var(--surface); }
.choice:has(:checked) { border-top-color: var(--primary); }
.choice strong { font-size: 0.97rem; }
