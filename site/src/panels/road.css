.deeds { display: grid; grid-template-columns: 1.3fr 1.15fr 1fr 1fr; gap: 8px; }
.deeds button { display: flex; flex-direction: column; gap: 0; min-width: 0; height: auto; min-height: 58px; padding: 4px; line-height: 1.15; white-space: normal; }
.deeds strong { font-size: 1.1rem; }
.deeds small { color: inherit; font-size: 0.85rem; font-weight: 400; }
.deeds [aria-disabled="true"] { opacity: 0.55; cursor: not-allowed; }

@media (max-width: 1200px) {
  /* Room for a second line keeps the buttons from moving under the pointer. */
  .news { min-height: 2lh; }
}
