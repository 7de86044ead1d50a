.straggler { display: flex; align-items: center; gap: 10px; margin-top: auto; padding-top: 10px; border-top: 1px solid var(--border); }
.straggler svg { flex: none; width: 60px; }
.straggler p { display: grid; flex: 1; }
.straggler strong { font-size: 1.1rem; }
small { font-size: 0.9rem; }
small:not(.loss) { color: var(--muted-foreground); }

.cart-load { display: flex; flex-wrap: wrap; align-items: center; gap: 6px 14px; }
.seats { margin-inline-start: auto; }
