/* The board, and what's drawn on it. */
.board { display: block; overflow: visible; width: 100%; border-radius: 14px; box-shadow: 0 12px 40px #0008; user-select: none }
.board text { text-anchor: middle; dominant-baseline: central; font-family: var(--font-heading) }

.paper { fill: var(--paper) }
.ruler { fill: #76604a; font-size: 14px }
.grid-lines { stroke: var(--outline); stroke-opacity: 0.13; pointer-events: none }
.neatline { fill: none; stroke: var(--outline); stroke-width: 2 }
.landmark circle:first-child { fill: var(--paper); stroke: var(--outline); stroke-width: 2 }

.rock { fill: color-mix(in oklab, var(--ink) 52%, #1c120c) }
.hatch { stroke: #000; stroke-opacity: 0.17; stroke-width: 1.5 }
.plan { animation: appear 0.15s }
.plan .open { fill: #fff6dd }
.plan .streets { fill: #ead7ab }
.plan .walls { stroke: #1c120c; stroke-width: 4; stroke-linecap: round }
.sign { color: var(--ink); opacity: 0.75 }

.dark-floor .rock { fill: color-mix(in oklab, var(--ink) 25%, #140d08) }
.dark-floor text { fill: var(--ink); font-size: 190px }

.fuse .ash { fill: #e0d2b2 }
.fuse .left { fill: var(--ink) }

.surface { border-radius: 14px; outline-offset: 3px }
.grass { fill: #a9c673 }
.tufts { fill: none; stroke: #7fa34e; stroke-width: 1.5; stroke-linecap: round }
.spot { fill: transparent; cursor: crosshair }
@media (hover: hover) { .spot:hover { fill: #fff7 } }

.mark { pointer-events: none; fill: none; stroke-linecap: round }
.mark .halo { stroke: #fff; stroke-width: 8 }
.mark .cross { stroke: #c22d1c; stroke-width: 4 }
.sightlines { fill: #fff4; pointer-events: none }

.example { display: grid; grid-template-columns: 1fr 1fr; gap: 1rem }
.example figure { position: relative; margin: 0 }
.example .ruler { display: none }
.example .mark { animation: appear 0.4s 2.2s backwards }
.example .true-patch { animation: appear 0.4s 1.8s backwards }
.example .tracing { animation-delay: calc(var(--level) * 0.55s); animation-fill-mode: backwards }
.example figcaption {
  position: absolute;
  inset: auto auto -0.55rem 50%;
  translate: -50% 0;
  padding: 0 0.7rem;
  border-radius: 1rem;
  background: var(--paper);
  color: var(--outline);
  font: 600 0.95rem/1.5 var(--font-heading);
  white-space: nowrap;
}

@keyframes appear { from { opacity: 0 } }
