/*
 * Where everything above the notes goes, in every window. There are three layouts, and each starts
 * from the one before it.
 *
 *   Wide     The cutaway, the board and the words are three columns.
 *   Stacked  The words are above the board, and the cutaway and the buttons are under it.
 *   Tiny     A round has its words and main button beside the board, and no cutaway.
 *
 * Each keeps a round's board in sight with the main button, since the page scrolls to that when it
 * gets the focus. The last three queries in this file only make the words take less room.
 */

body { background: none }
h1, h2 { font-family: var(--font-heading) }
h1 { margin: 0 auto 0 0; font-size: 2rem; letter-spacing: 0 }

/* Wide */
.page {
  --header: 5rem;
  --gutter: 1.5rem;
  --panel: clamp(15rem, 27vw, 21rem);
  --row-gap: 1.1rem;
  --main-button: 3rem;
  /* The height under the header. In a window that's shorter than 256 pixels, the page scrolls. */
  --room: calc(max(100svh, 256px) - var(--header));
  min-width: 16.5rem;
  /* A plan has to be seen whole, so the window's height limits how wide the page can be. The board
     is 12 of the 17 parts that it shares with the cutaway, and a gutter lies around each column. */
  max-width: calc((100dvh - var(--header) - 1rem) * 17 / 12 + var(--panel) + 4 * var(--gutter));
  margin-inline: auto;
  padding: 0 var(--gutter) 1.5rem;
  overflow-x: clip;
  background: none;
  color: var(--paper);
}

.page > header { display: flex; align-items: center; gap: 0.25rem; min-height: var(--header) }

main {
  display: grid;
  grid-template: "cutaway scene story" auto "cutaway scene controls" 1fr / 5fr 12fr var(--panel);
  gap: var(--row-gap) var(--gutter);
  align-items: start;
}

.cutaway { grid-area: cutaway }
.scene { grid-area: scene }
.story { grid-area: story }
.controls { grid-area: controls }

/* An expedition's shafts take the place of both the cutaway and the board. */
.shafts { grid-area: cutaway / cutaway / scene / scene }

/* Words that would push the main button out of sight scroll instead. Each layout adds up what has
   to fit under them, and ends with a little to spare. */
.round { --under-story: calc(var(--row-gap) + var(--main-button) + 0.3rem) }
.round .story { max-height: calc(var(--room) - var(--under-story)); overflow-y: auto }

/* Stacked, for a window that's upright, or too small for three columns */
@media (orientation: portrait) and (max-width: 62rem), (max-width: 35rem), (max-height: 13rem) {
  .page {
    --widest: 38rem;
    --gutter: 0.75rem;
    --row-gap: 0.75rem;
    /* On a phone, a heading and three lines come to 5.7rem. The words always get a little more than
       that, so that the board stays put from one stage to the next. */
    --story: 6.1rem;
    max-width: var(--widest);
  }
  main { grid-template: "story story" "scene scene" "cutaway controls" / 1fr 2.3fr }
  main:has(.example) { grid-template-areas: "story story" "cutaway controls" "scene scene" }
  main:has(.shafts) { grid-template: "story" "scene" "controls" / minmax(0, 1fr) }
  .shafts { grid-area: scene }
  .story { align-content: start; min-height: var(--story) }

  .round {
    --gaps-and-button: calc(2 * var(--row-gap) + var(--main-button));
    --width-left: calc(min(100vw, var(--widest)) - 2 * var(--gutter));
    --height-left: calc(var(--room) - var(--story) - var(--gaps-and-button) - 0.5rem);
    --board: max(140px, min(var(--width-left), var(--height-left)));
    --under-story: calc(var(--board) + var(--gaps-and-button) + 0.25rem);
    --crowded-text: clamp(0.8rem, 3.7vw, 0.9rem);
  }
  .round .scene { justify-self: center; width: min(100%, var(--board)) }
}

/* Tiny, for a stacked window that has no room for words above the board */
@media (max-width: 35rem) and ((orientation: landscape) or (max-height: 25rem)), (max-height: 13rem) {
  .page { --story: 0rem }
  .page:has(.round) { --header: 2.5rem; --gutter: 0.5rem; --row-gap: 0.5rem; --main-button: 2.5rem; min-width: 18.5rem }
  .page:has(.round) h1 { font-size: 1.1rem }

  /* The shafts would push the main button out of sight, so they go under it. */
  main:has(.shafts) { grid-template-areas: "story" "controls" "scene" }

  .round {
    /* This is what a window of 320 pixels has left, after a board of 140 and three gutters. */
    --words: 9.75rem;
    --width-left: calc(100vw - var(--words) - 3 * var(--gutter));
    --height-left: calc(100svh - var(--header) - 0.5rem);
    --under-story: calc(var(--row-gap) + var(--main-button) + 0.25rem);
    --crowded-text: 0.8rem;
    grid-template: "scene story" auto "scene button" 1fr / var(--board) minmax(0, 1fr);
  }
  .round .cutaway { display: none }
  .round .story { font-size: 0.8rem; line-height: 1.2 }
  .round .story h2 { font-size: 1.05rem }
  .round .controls { display: contents }
  .round .controls > * { grid-column: 1 / -1 }
  .round .controls > button.primary { grid-area: button; padding: 0 0.3rem; font-size: 0.85rem; line-height: 1.1; white-space: normal }
}

/* A phone has smaller type, whichever way it's held. */
@media (max-width: 48rem), (max-height: 32rem) {
  .page { --header: 3.25rem }
  h1 { font-size: 1.35rem }
  .story, .log, .controls button.ghost { font-size: 0.9rem }
  .story { gap: 0.3rem }
  .story h2 { font-size: 1.3rem }
  .steps { gap: 0.15rem }
}

/* In a narrow header, an expedition's town and score take the title's place. */
@media (max-width: 62rem), (max-height: 32rem) {
  header:has(.standing) h1 { position: absolute; clip-path: inset(50%) }
  .standing { margin-inline-end: auto; font-size: 0.9rem; line-height: 1.25 }
}

/* A verdict after starting over, or one with warnings, has more to fit in the same room. So in a
   window that's stacked, tiny or short, it's set tighter, and warnings replace its sentence. */
@media (orientation: portrait) and (max-width: 62rem), (max-width: 35rem), (max-height: 22rem) {
  .story:has(.unnoted, .caution) { gap: 0.3rem; font-size: var(--crowded-text, 0.8rem); line-height: 1.2 }
  .story:has(.caution) > p:not(.caution) { display: none }
  .story .caution { padding: 0; background: none; font-size: inherit }
}
