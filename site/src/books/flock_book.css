.feet { display: inline-grid; grid-template-columns: auto 60px; align-items: center; gap: 8px; }
.feet-tender { --surface: #cf9f2b; }
.feet-sore, .feet-lame { --surface: var(--loss); }

.close-ruled .feet { grid-template-columns: 48px; gap: 0; line-height: 1.2; vertical-align: middle; }
