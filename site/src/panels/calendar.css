.calendar { display: flex; flex-wrap: wrap; align-items: center; justify-content: space-between; gap: 4px 12px; padding-bottom: 8px; border-bottom: 1px solid var(--border); }

.forecast { display: flex; gap: 12px; margin: 0; padding: 0; color: var(--muted-foreground); font-size: 0.87rem; list-style: none; }
.forecast li { display: flex; align-items: center; gap: 4px; margin: 0; }
.forecast li:first-child { color: var(--foreground); font-weight: 700; }
.forecast li:nth-child(2)::before { content: "then"; margin-inline-end: 6px; font-style: italic; }

.days { display: flex; gap: 2px; width: 100%; }
.days span { flex: 1; height: 12px; border-radius: 2px; background: var(--surface, rgb(150 120 60 / 0.2)); }
.days span:nth-child(7n):not(:last-child) { margin-inline-end: 4px; }
.grazed { --surface: #6f9a43; }
.rested { --surface: #8fb4cc; }
.now { box-shadow: inset 0 0 0 2px var(--primary); }

.outlook { font-size: 0.87rem; }
.outlook:not(.loss) { color: var(--muted-foreground); }
