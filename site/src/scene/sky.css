.air, .cloud, .sun { transition: fill 1.2s, opacity 1.2s; }
.air { fill: #a5cfe0; }
.sun { fill: #fff3bd; }
.cloud { fill: #fffdf6; opacity: 0.9; }
.shower { pointer-events: none; }

:global(.weather-hot) .air { fill: #f3cd8b; }
:global(.weather-hot) .sun { fill: #f59f3a; }
:global(.weather-hot) .cloud { opacity: 0; }
:global(.weather-rain) .air { fill: #8795a3; }
:global(.weather-rain) .sun { opacity: 0; }
:global(.weather-rain) .cloud { fill: #6d7986; }

@media (prefers-reduced-motion: no-preference) {
  .drops { animation: fall 0.35s linear infinite; }
}

@keyframes fall { to { transform: translateY(60px); } }
