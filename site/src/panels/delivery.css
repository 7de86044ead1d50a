.delivery { display: flex; align-items: center; gap: 10px; }
.delivery button { flex: none; }
.delivery [aria-disabled="true"] { opacity: 0.55; cursor: not-allowed; }
