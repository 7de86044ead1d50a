.heart { padding: 2px 10px; border-radius: 10px; background: var(--heart); color: #33261a; }
