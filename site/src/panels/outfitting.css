.panel { container-type: inline-size; }

.pen { grid-template-columns: 42px minmax(0, 1fr); grid-template-rows: auto 1fr auto; gap: 4px 6px; }
.pen svg { width: 42px; }
.pen small { display: block; }
.traits, .stepper { grid-column: 1 / -1; }

.stepper { display: grid; grid-template-columns: 1fr 1.2fr 1fr; gap: 4px; }
.stepper > * { min-width: 0; width: 100%; padding-inline: 0; font-weight: 700; text-align: center; }
.flock-limit { font-size: 0.93rem; font-weight: 700; }

h3 { font-size: 1rem; }
.inn-offer { grid-template-rows: auto 1fr auto; gap: 2px; }
.inn-offer span { display: flex; align-items: center; gap: 8px; }

.bill { display: flex; align-items: center; justify-content: space-between; gap: 16px; margin-top: auto; }
.bill button { flex: none; }

@media (max-width: 520px) {
  .choices.inn-offers { grid-auto-flow: row; }
}

/* This goes by the panel, which is as narrow beside the map as it is on a phone. */
@container (width < 490px) {
  .choices.pens { grid-auto-flow: row; }
  .pen { grid-template: auto auto / 42px minmax(0, 1fr) 130px; row-gap: 0; align-items: center; }
  .pen svg { grid-row: span 2; }
  .traits { grid-area: 2 / 2; }
  .stepper { grid-area: 1 / 3 / span 2; }
}
