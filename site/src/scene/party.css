.shadow { fill: rgb(50 40 10 / 0.18); }

.grey { --plumage: #b3aca0; --hood: #948c80; --wing: #787064; }
.saddleback { --plumage: #fdfaf1; --hood: #7d6852; --wing: #7d6852; }
.white { --plumage: #fffef9; --hood: #fffef9; --wing: #e8e1d0; }

.body, .neck { stroke: rgb(60 45 25 / 0.45); stroke-width: 0.8; }
.body { fill: var(--plumage); }
.neck { fill: var(--hood); }
.wing { fill: var(--wing); }
.head { transform-origin: 10px -22px; }
.footsore .head { rotate: 28deg; }

.leg, .limb {
  fill: none;
  stroke-linecap: round;
  stroke-linejoin: round;
  transform-box: fill-box;
  transform-origin: top left;
}

.leg { stroke: #ec8a23; stroke-width: 2.4; }
.shod .leg { stroke: #2b2420; stroke-width: 3; }
.limb { stroke-width: 6; }

.bird { transition: transform 0.8s ease-in-out; }
.riding .leg, .riding .shadow { display: none; }

.name-tag { pointer-events: none; }
.name-tag path { fill: #fffaf0; stroke: #8a3b22; }
.name-tag text { fill: #8a3b22; font-size: 15px; font-style: italic; text-anchor: middle; }

/* The scene says what the party is doing by a class, and --beat keeps the birds out of step. */
@media (prefers-reduced-motion: no-preference) {
  /* Only a few birds fidget, since each one that moves has to be painted again. */
  .bird:nth-child(6n) .head { animation: peer 5s var(--beat) ease-in-out infinite; }

  :global(.grazing) .bird:not(.riding) .head { animation: peck 2.9s var(--beat) ease-in-out infinite; }
  :global(.marching) .trunk { animation: waddle 0.2s var(--beat) ease-in-out infinite alternate; }
  :global(.marching) .leg { animation: stride 0.2s var(--beat) linear infinite alternate; }
  :global(.marching) .limb { animation: stride 0.35s ease-in-out infinite alternate; }
  :global(.marching) .other { animation-direction: alternate-reverse; }
  :global(.marching) .wheel { animation: roll 1s linear infinite; }
}

@keyframes peer { 0%, 60%, 100% { transform: none; } 75% { transform: rotate(-12deg); } }
@keyframes peck { 0%, 80%, 100% { transform: none; } 20%, 40%, 60% { transform: rotate(105deg); } 30%, 50% { transform: rotate(88deg); } }
@keyframes waddle { from { transform: rotate(-4deg); } to { transform: rotate(4deg) translateY(-1.5px); } }
@keyframes stride { from { transform: rotate(-22deg); } to { transform: rotate(22deg); } }
@keyframes roll { to { transform: rotate(360deg); } }
