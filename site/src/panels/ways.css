.choice { min-height: 80px; border-top: 4px solid var(--surface); }
.choice:has(:checked) { border-top-color: var(--primary); }
.choice strong { font-size: 0.97rem; }

.gauge { height: 8px; margin-block: 5px; border-radius: 4px; background: var(--muted); overflow: hidden; }
.gauge div { height: 100%; background: var(--surface); transition: width 0.8s; }
