/* An expedition's shafts, side by side. */
.shafts {
  container-type: inline-size;
  margin: 0;
  overflow: hidden;
  border-radius: 14px;
  background: #1d130d;
  box-shadow: 0 0 0 1px var(--edge), 0 12px 40px #0008;
  user-select: none;
}

.shafts ol {
  --sky: max(3.6rem, 14cqw);
  --floor: clamp(0.8rem, min(7cqw, (100svh - var(--header) - var(--sky) - 7.5rem) / 7), 2.9rem);
  display: grid;
  grid-template-columns: repeat(8, minmax(0, 1fr));
  gap: 0.9cqw;
  min-height: calc(var(--sky) + 7 * var(--floor) + 4rem);
  margin: 0;
  padding: 0 1.5cqw;
  background:
    linear-gradient(#5f9440 0 0) 0 calc(var(--sky) - 6px) / 100% 6px no-repeat,
    radial-gradient(60% 34% at 22% 100%, #b9d08f 99%, #0000) 0 0 / 100% var(--sky) no-repeat,
    radial-gradient(50% 44% at 82% 100%, #a8c67c 99%, #0000) 0 0 / 100% var(--sky) no-repeat,
    linear-gradient(#7fbbdc, #fbecc4) 0 0 / 100% var(--sky) no-repeat;
  list-style: none;
}
.shafts li { position: relative; display: flex; flex-direction: column; align-items: center; margin: 0 }
.shafts li > b { color: var(--tone); font: 700 clamp(1rem, 3.4cqw, 1.8rem)/1.3 var(--font-heading) }

.sky { display: grid; justify-items: center; align-content: space-between; height: var(--sky); padding: 0.6cqw 0 4px; color: var(--outline); font: 600 clamp(0.8rem, 2.2cqw, 1.1rem)/1.2 var(--font-heading) }
.sky svg { width: calc(var(--sky) * 0.56); overflow: visible }
.white-flag { fill: #fffaf0; stroke: var(--outline); stroke-width: 1.8; stroke-linejoin: round }

.floors { position: relative; display: grid; gap: 1px; width: 100%; overflow: hidden; border-radius: 0 0 8px 8px }
.floors > span { display: grid; place-items: center; height: var(--floor); background: color-mix(in oklab, var(--ink) 52%, #1c120c) }
.floors::after { content: ""; position: absolute; inset: 0 42%; background: var(--bore); transform-origin: top; animation: sink 0.9s ease-out }

/* Each ending has its own shaft, as well as its own color and seal. */
.ended-clear { --tone: var(--good); --bore: #9fd8f5 }
.ended-clear .floors > span::before { content: ""; width: 68%; height: 58%; border-radius: 35% 35% 2px 2px; background: #fff6dd }
.ended-close { --tone: var(--lamplight); --bore: repeating-linear-gradient(135deg, var(--lamplight) 0 4px, #150d08 4px 8px) }
.ended-missed { --tone: var(--bad); --bore: #6b625a }
.ended-forfeited { --tone: var(--faint-text); --bore: none }
.ended-forfeited .floors > span { border: 1px dashed #8a7358; background: color-mix(in oklab, var(--ink) 14%, #1c120c) }

.seal { display: grid; place-items: center; width: 1.5em; height: 1.5em; border-radius: 50%; background: var(--tone); color: var(--outline) }
.seal svg { width: 1em; height: 1em; stroke-width: 3 }
.shafts li > .seal { margin-top: 0.35rem; font-size: clamp(0.85rem, 2.2cqw, 1.15rem) }

.shafts figcaption { display: flex; flex-wrap: wrap; justify-content: center; gap: 0.2rem 3.5cqw; margin: 0; padding: 0.6rem 0.25rem; color: var(--soft-text); font-size: clamp(0.7rem, 3.4cqw, 0.9rem) }
.shafts figcaption > span { display: flex; align-items: center; gap: 0.3em }

@keyframes sink { from { scale: 1 0 } }
