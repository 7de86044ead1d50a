.feet { display: inline-grid; grid-template-columns: auto 60px; align-items: center; gap: 8px; }
.feet-tender { --surface: #cf9f2b; }
.feet-sore, .feet-lame { --surface: var(--loss); }
