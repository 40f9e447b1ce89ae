/* The town from the side. */
.cutaway { display: block; width: 100%; border-radius: 14px; box-shadow: 0 0 0 1px var(--edge), 0 12px 40px #0008; user-select: none }
.cutaway text { text-anchor: middle; dominant-baseline: central; font-family: var(--font-heading) }

.cloud { fill: #fffd; animation: drift 30s alternate infinite ease-in-out }
.cutaway .sails { animation: turn 9s linear infinite }
.fossils { color: #54402f }
.stratum > text { fill: #fff9; font-size: 17px }

.fronts .cavern { fill: #150d08; transition: fill 0.6s }
.fronts .house { fill: color-mix(in oklab, var(--ink) 32%, #150d08); transition: fill 0.6s }
.fronts .window { fill: #150d08; transition: fill 0.6s }
.lamplit .cavern { fill: #f3d490 }
.lamplit .house { fill: color-mix(in oklab, var(--ink) 75%, #fff) }
.lamplit .window { fill: #fff6dd }

.cut { animation: appear 0.4s }
.cut .room { fill: #fff6dd }
.cut .street { fill: #ead7ab; shape-rendering: crispEdges }

.descending { transition: translate 0.7s ease-in }
@starting-style { .descending { translate: 0 120px !important } }

.rig { fill: none; stroke: #c22d1c; stroke-width: 3; stroke-linecap: round; stroke-linejoin: round }
.rig .halo { stroke: #fffaf0; stroke-width: 6 }
.rig circle { fill: var(--lamplight); stroke: var(--outline); stroke-width: 1.5 }
.bore { fill: #150d08; fill-opacity: 0.8; transition: fill 0.6s }
.cable { stroke: #b9b6ad; stroke-width: 1.5 }
.bit { fill: #dfe3e6; stroke: var(--outline); stroke-width: 1.2; animation: judder 0.07s alternate infinite }
.airy .bore { fill: #9fd8f5 }
.airy .cable { stroke: #fff; stroke-width: 2; stroke-dasharray: 7 13; animation: breeze 0.6s linear 15 }

.escaping { animation: escape 1.5s cubic-bezier(0.4, 0, 0.3, 1.25) }
.escaping .wing { animation: flap 0.12s alternate 12 }
.grumble { animation: appear 0.4s }
.grumble path { fill: var(--paper) }
.grumble text { fill: var(--outline); font-size: 14px; font-style: italic }

@keyframes drift { to { translate: 90px 0 } }
@keyframes turn { to { rotate: 1turn } }
@keyframes judder { from { translate: -1px 0 } to { translate: 1px 1px } }
@keyframes breeze { to { stroke-dashoffset: -20 } }
@keyframes escape { from { translate: 0 var(--from); scale: 0.6 } }
