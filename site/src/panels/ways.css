.choice { min-height: 98px; border-top: 4px solid var(--surface); }
.choice:has(:checked) { border-top-color: var(--primary); }
div.choice { align-content: space-evenly; }
.choice strong { font-size: 0.97rem; }

/* The cards keep one height when their words wrap, so that the buttons below them stay put. */
@media (max-width: 600px), (960px < width < 1200px) {
  .choice { min-height: 132px; }
}

@media (max-width: 440px) {
  .choice { min-height: 160px; }
}
