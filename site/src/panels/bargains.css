.bargains { display: grid; gap: 6px; margin: 0; padding: 0; line-height: 1.25; list-style: none; }
.bargains li { display: grid; margin: 0; padding-inline-start: 10px; border-inline-start: 4px solid var(--border); }
.bargains li:has(.standing) { border-color: var(--inn); }
.bargains small:not(.gain, .loss, .standing) { color: var(--muted-foreground); }
