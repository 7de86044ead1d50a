.accounts { display: block; font-variant-numeric: lining-nums tabular-nums; }
.accounts div { display: flex; justify-content: space-between; gap: 12px; padding-block: 1px; border-bottom: 1px dotted var(--border); }
.accounts dt { color: inherit; font: inherit; }
.accounts .balance { border-top: 1px solid var(--foreground); border-bottom: 3px double var(--foreground); font-weight: 700; }

.legacy { font-size: 0.93rem; font-style: italic; }
.rounding { color: var(--muted-foreground); font-size: 0.93rem; }

.onward { align-self: start; margin-top: auto; }
