/* The page's frame, and the words and buttons beside the board. */
body { background: none }
h1, h2, h3 { font-family: var(--font-heading) }

.page {
  /* The board is square, so the window's height limits how wide the page can be. */
  max-width: max(62rem, calc((100dvh - 7.5rem) * 1.42 + 27rem));
  margin-inline: auto;
  padding: 0 1.5rem 1.5rem;
  background: none;
  color: var(--paper);
}

.page > header { display: flex; align-items: center; gap: 0.25rem; min-height: 5rem }
h1 { margin-inline-end: auto; font-size: 2rem; letter-spacing: 0 }

main {
  display: grid;
  grid-template: "cutaway scene story" auto "cutaway scene controls" 1fr / 5fr 12fr 21rem;
  gap: 1.1rem 1.5rem;
  align-items: start;
}

.scene { grid-area: scene }
.story { grid-area: story; display: grid; gap: 0.6rem }
.story h2 { font-size: 1.7rem; line-height: 1.15; letter-spacing: 0 }
.story p { color: #dccbb0 }

.controls { grid-area: controls; display: grid; gap: 0.7rem }
.controls button.primary { min-height: 3rem; font-size: 1.05rem; font-weight: 600 }
button[aria-disabled="true"] { opacity: 0.5 }
.hint { color: #c3b092; font-size: 0.9rem; text-align: center }
