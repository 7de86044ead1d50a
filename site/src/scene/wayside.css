.hedge { stroke-linecap: round; }

.foliage-0 { fill: #5f8044; }
.foliage-1 { fill: #c98a35; }
.foliage-2 { fill: #8b9440; }

.puddle { fill: #8b6942; transition: fill 1.2s; }
:global(.weather-rain) .puddle { fill: #aebcc6; }
