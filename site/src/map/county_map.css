.county { --paper: #f9f0d6; display: grid; align-content: start; border: 1px solid var(--border); border-radius: 12px; background: var(--paper); overflow: hidden; }
.map { display: block; width: 100%; background: var(--paper); }
.map text { text-anchor: middle; paint-order: stroke; stroke: var(--paper); stroke-width: 3.5; stroke-linejoin: round; }

.route path, .walked { fill: none; stroke-linecap: round; }
.route .edge { stroke: var(--surface); stroke-width: 2.4; }
.route.turnpike .edge { stroke-width: 6; }
.route.stubble .edge { stroke: #7a5c10; stroke-width: 2.8; stroke-dasharray: 0 6; }
.route .crown { stroke: #fffaf0; stroke-width: 3; }
.route circle { fill: var(--paper); }
.route text { fill: var(--muted-foreground); font-size: 12px; }
.halo { stroke: transparent; stroke-width: 18; }
.open { cursor: pointer; }
.open .halo { stroke: rgb(84 114 140 / 0.16); }
.open:hover .halo, .open.chosen .halo { stroke: rgb(84 114 140 / 0.45); }
.walked { stroke: rgb(200 70 40 / 0.5); stroke-width: 12; }

.earth { fill: #b39a78; stroke: #7f8f55; stroke-width: 3; }
.grain { fill: var(--heart); }
.furrows { stroke: rgb(90 60 10 / 0.18); stroke-dasharray: 1 4; }
.patch text { fill: #6b5a1c; font-size: 12px; font-style: italic; }
/* This name grows to the left, away from Thorney's. */
.patch.parsons_piece text { text-anchor: end; }

.inn { pointer-events: none; }
.bracket { stroke: var(--inn); stroke-width: 2; }
.sign circle { fill: var(--inn); stroke: var(--paper); stroke-width: 1.5; }
.sign path { fill: #fffaf0; fill-rule: evenodd; }

.place path { fill: #4a3826; stroke: var(--paper); stroke-width: 1.5; }
.place circle { fill: #fffaf0; stroke: #4a3826; stroke-width: 2; }
.place text { fill: var(--foreground); font-size: 14px; }
.buyer-poulterer text { font-weight: 700; }
.buyer-fair path { fill: #b8402e; }
.buyer-fair text { fill: var(--primary); font-size: 16px; font-weight: 700; }

.pin { fill: #b8402e; stroke: #fffaf0; stroke-width: 1.5; pointer-events: none; }
.emblem { fill: #fffaf0; stroke: none; }

.legend { display: flex; flex-wrap: wrap; justify-content: center; gap: 0 16px; margin: 0; padding: 0 8px 6px; color: var(--muted-foreground); font-size: 0.85rem; list-style: none; }
.legend li { display: flex; align-items: center; gap: 5px; margin: 0; }
.legend svg { width: 24px; }

/* On a small map, the zoom buttons would hide the last few ways. */
@media (max-width: 600px) {
  .map { padding-bottom: 30px; }
}
