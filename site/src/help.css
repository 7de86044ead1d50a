.help { width: min(40rem, 100vw - 24px); max-width: none; }
h2 { outline: none; }
p { color: var(--foreground); }
.keys { display: grid; grid-template-columns: 1fr 1fr; gap: 0 32px; }
