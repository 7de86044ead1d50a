text { fill: #46301d; font-size: 15px; font-weight: 700; text-anchor: middle; }
.panes { fill: #55636e; stroke: #fffaf0; stroke-width: 1.5; }
.sails { fill: #fffaf0; stroke: #5d4430; stroke-width: 1.5; }

.plaster-0 { fill: #f7efdb; }
.plaster-1 { fill: #e9c3a4; }
.plaster-2 { fill: #ecd9a0; }

.canvas-0 { fill: #b8402e; }
.canvas-1 { fill: #e0a82e; }
.canvas-2 { fill: #47708f; }

@media (prefers-reduced-motion: no-preference) {
  .sails { animation: turn 16s linear infinite; }
}

@keyframes turn { to { transform: rotate(-360deg); } }
