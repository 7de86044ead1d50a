.diary { columns: 26rem; margin: 0; padding: 0; list-style: none; }
.diary li { margin: 0; padding-block: 3px; break-inside: avoid; }
.diary em { color: var(--muted-foreground); }
