/* The stack of tracings, and the drill's log beside it. */
.light-table { fill: #fffdf4 }

/* A deeper town has thinner paper, so that its whole stack is about as dark. */
.stack-of-3 { --shade: 0.36 }
.stack-of-4 { --shade: 0.31 }
.stack-of-5 { --shade: 0.27 }
.stack-of-6 { --shade: 0.24 }
.stack-of-7 { --shade: 0.22 }

.tracing {
  transform-origin: 240px 240px;
  animation: lay-down 0.7s cubic-bezier(0.2, 0.7, 0.2, 1);
}
.tracing:nth-of-type(even) { --slant: -1 }
.vellum {
  fill: #fffaf0;
  fill-opacity: 0.1;
  stroke: var(--ink);
  stroke-opacity: 0.5;
  transform-origin: 240px 240px;
  rotate: calc(var(--slant, 1) * (0.7deg + var(--level) * 0.15deg));
}
.shading { fill: color-mix(in oklab, var(--ink) 78%, #1c120c); fill-opacity: var(--shade) }
.shading, .pencil { mix-blend-mode: multiply }
.pencil { stroke: var(--ink); stroke-width: 2; stroke-opacity: 0.8; stroke-linecap: round }

.lit { fill: var(--lamplight); fill-opacity: 0.8; animation: appear 0.3s 0.5s backwards }
.true-patch { filter: drop-shadow(0 0 9px #ffd24d) }
.true-patch .fill { fill: var(--lamplight) }
/* The sign of the room that it's in shows through. */
.alone ~ .true-patch { mix-blend-mode: multiply }
.alone ~ .true-patch .edge { stroke: #c98a00 }
.true-patch .edge { stroke: #fff; stroke-width: 4; stroke-linecap: round }
.false-patches .fill { fill: #ff6a4d; fill-opacity: 0.5 }
.false-patches .edge, .mistake { stroke: #a31f0e; stroke-width: 4; stroke-dasharray: 6 8 12 8 6 0 }

.log { display: grid; gap: 0.25rem; margin: 0; padding: 0; list-style: none }
.log li { display: flex; margin: 0; border-radius: 8px; background: color-mix(in oklab, var(--ink) 26%, var(--soil)) }
.log label {
  display: flex;
  flex: 1;
  align-items: center;
  gap: 0.6rem;
  min-height: 2.2rem;
  opacity: 1;
  color: inherit;
  padding-inline: 0.7rem 0.5rem;
  white-space: nowrap;
}
.log button { flex: none; width: 2.2rem; height: auto; min-height: 0; padding: 0; border-radius: 0 8px 8px 0; background: #fff1; color: inherit }
.log button:enabled:hover { background: #fff3 }
.log button:enabled[aria-pressed="true"] { background: var(--paper); color: var(--outline) }
.log input { margin: 0; align-self: center; opacity: 1 }
.finding { display: flex; align-items: center; gap: 0.4rem; margin-inline-start: auto; line-height: 1.1; text-align: end; white-space: normal; animation: appear 0.3s 0.5s backwards }
.good { color: var(--good) }
.bad { color: var(--bad) }

@keyframes lay-down {
  from { opacity: 0; transform: translate(calc(var(--slant, 1) * 70px), -60px) rotate(calc(var(--slant, 1) * 9deg)) scale(1.1) }
  35% { opacity: 1 }
}
