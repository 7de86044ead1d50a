.gauge { height: 8px; margin-block: 5px; border-radius: 4px; background: rgb(150 120 60 / 0.2); overflow: hidden; }
.gauge div { height: 100%; background: var(--surface, var(--gain)); transition: width 0.8s; }
