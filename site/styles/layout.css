/* The page's frame, and the words and buttons beside the board. */
body { background: none }
h1, h2 { font-family: var(--font-heading) }

.page {
  --header: 5rem;
  --panel: clamp(15rem, 27vw, 21rem);
  /* The height under the header. In a window that's shorter than 256 pixels, the page scrolls. */
  --room: calc(max(100svh, 256px) - var(--header));
  min-width: 16.5rem;
  /* A plan has to be seen whole, so the window's height limits how wide the page can be. */
  max-width: calc((100dvh - var(--header) - 1rem) * 17 / 12 + var(--panel) + 6rem);
  margin-inline: auto;
  padding: 0 1.5rem 1.5rem;
  overflow-x: clip;
  background: none;
  color: var(--paper);
}

.page > header { display: flex; align-items: center; gap: 0.25rem; min-height: var(--header) }
h1 { margin: 0 auto 0 0; font-size: 2rem; letter-spacing: 0 }

main {
  display: grid;
  grid-template: "cutaway scene story" auto "cutaway scene controls" 1fr / 5fr 12fr var(--panel);
  gap: 1.1rem 1.5rem;
  align-items: start;
}

.scene { grid-area: scene }
.story { grid-area: story; display: grid; gap: 0.6rem }
.story h2 { margin: 0; font-size: 1.7rem; line-height: 1.15; letter-spacing: 0 }
.story p:not(.caution) { color: var(--soft-text) }

/* Words that would push the main button out of sight scroll instead. */
.round { --under-story: 4.4rem }
.round .story { max-height: calc(var(--room) - var(--under-story)); overflow-y: auto }

.controls { grid-area: controls; display: grid; gap: 0.75rem }
:is(.story, .controls) p { margin: 0 }
.controls button.primary { min-height: 3rem; font-size: 1.05rem; font-weight: 600 }
button[aria-disabled="true"] { opacity: 0.5 }
.ways-out { display: flex; flex-wrap: wrap; gap: 0.3rem }
.ways-out > * { flex: 1 }
.hint { color: var(--faint-text); font-size: 0.9rem; text-align: center }

.steps { display: grid; gap: 0.5rem; margin: 0; padding-inline-start: 1.4rem; color: var(--soft-text) }
.steps li { margin: 0 }
.steps b, .steps ::marker { color: var(--lamplight); font-weight: 600 }

.invited, .unsaved { padding: 0.6rem 0.8rem; border-radius: 8px; background: var(--notice) }
.unsaved { color: var(--bad) }
.toast { overflow-wrap: anywhere }

.choice { display: flex; align-items: center; gap: 0.3rem }
.choice > span { flex: 0 0 3.8rem; color: var(--faint-text) }
.choice button { flex: 1; min-width: 0; min-height: 2.6rem; padding: 0; border: 1px solid var(--edge); background: var(--raised-soil) }
.choice button[aria-pressed="true"] { border-color: var(--paper); background: var(--paper); color: var(--outline); font-weight: 600 }

/* These rules are for a phone, whichever way it's held. */
@media (max-width: 48rem), (max-height: 32rem) {
  .page { --header: 3.25rem }
  h1 { font-size: 1.35rem }
  .story, .log, .controls button.ghost { font-size: 0.9rem }
  .story { gap: 0.3rem }
  .story h2 { font-size: 1.3rem }
  .steps { gap: 0.15rem }
}

/* A verdict after starting over, or one with warnings, has more to fit in the same room. */
@media (max-height: 22rem) {
  .story:has(.unnoted, .caution) { font-size: 0.8rem; line-height: 1.2 }
}

/* These are for a window that's upright, or too small for three columns. */
@media (orientation: portrait) and (max-width: 62rem), (max-width: 35rem), (max-height: 13rem) {
  .page { --story: 6.1rem; max-width: 38rem; padding-inline: 0.75rem }
  main { grid-template: "story story" "scene scene" "cutaway controls" / 1fr 2.3fr; gap: 0.75rem }
  main:has(.example) { grid-template-areas: "story story" "cutaway controls" "scene scene" }

  /* There's room for three lines, so that the board stays put from one stage to the next. */
  .story { align-content: start; min-height: var(--story) }
  .story:has(.unnoted, .caution) { gap: 0.3rem; font-size: clamp(0.8rem, 3.7vw, 0.9rem); line-height: 1.2 }

  /* The board leaves room for the main button, since the page scrolls to that when it gets the focus. */
  .round {
    --board: max(140px, min(100vw - 1.5rem, 36.5rem, var(--room) - var(--story) - 5rem));
    --under-story: calc(var(--board) + 4.75rem);
  }
  .round .scene { justify-self: center; width: min(100%, var(--board)) }
}

/* With no room for words above the board, they go beside it with the main button, and the cutaway goes. */
@media (max-width: 35rem) and ((orientation: landscape) or (max-height: 25rem)), (max-height: 13rem) {
  .page { --story: 0rem }
  .page:has(.round) { --header: 2.5rem; min-width: 18.5rem; padding-inline: 0.5rem }
  .page:has(.round) h1 { font-size: 1.1rem }
  .round {
    --board: max(140px, min(100vw - 11.25rem, 100svh - var(--header) - 0.5rem));
    --under-story: 3.25rem;
    grid-template: "scene story" auto "scene button" 1fr / var(--board) minmax(0, 1fr);
    gap: 0.5rem;
  }
  .round .cutaway { display: none }
  .round .story { font-size: 0.8rem; line-height: 1.2 }
  .round .story h2 { font-size: 1.05rem }
  .round .controls { display: contents }
  .round .controls > * { grid-column: 1 / -1 }
  .round .controls > button.primary { grid-area: button; min-height: 2.5rem; padding: 0 0.3rem; font-size: 0.85rem; line-height: 1.1; white-space: normal }
}
