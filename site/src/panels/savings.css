.savings { color: var(--muted-foreground); font-size: 0.93rem; }
.triumph { padding: 8px 12px; border: 1px solid #cf9f2b; border-radius: var(--radius); background: light-dark(#fbeab4, #46380f); color: var(--foreground); font-size: 1rem; }
