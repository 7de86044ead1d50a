.gauge { height: 8px; margin-block: 5px; border-radius: 4px; background: rgb(110 80 20 / 0.14); overflow: hidden; }
.gauge div { height: 100%; background: var(--surface, var(--gain)); transition: width 0.8s; }
