/* The field notes, under the game. */
.notes {
  display: grid;
  grid-template-columns: repeat(auto-fit, minmax(min(21rem, 100%), 1fr));
  gap: 1.5rem 3rem;
  margin-top: 2rem;
  padding: 1.25rem 1.5rem;
  border-radius: 14px;
  background: var(--paper);
  color: var(--outline);
}
.notes :is(h2, p, figure) { margin: 0 }
.notes h2 { font-size: 1.4rem; letter-spacing: 0 }
.summary { display: grid; gap: 0.7rem; align-content: start }
.small-print { color: #6a5540; font-size: 0.85rem }
.small-print button { color: inherit; font-size: inherit; text-decoration: underline }

.part { display: grid; grid-template-columns: 3.6rem 1fr 8rem; align-items: center; gap: 0.6rem }
.part .bar { height: 1rem; overflow: hidden; border-radius: 0.5rem; background: #e3d4b2 }
.part .bar span { display: block; height: 100%; background: #a58763 }
.part.weakest .bar span { background: #cf4431 }
.part .figure { font-size: 0.9rem; text-align: end; font-variant-numeric: tabular-nums }

.cores { display: grid; grid-template-columns: repeat(5, 1fr); gap: 0.5rem; text-align: center }
.cores > p { grid-column: 1 / -1 }
.core figcaption { display: grid; margin: 0 0 0.4rem; color: inherit; font-size: 0.8rem }
.core ol { display: grid; gap: 2px; margin: 0; padding: 0; border-top: 5px solid #5f9440; list-style: none }
.core li {
  height: 1.5rem;
  margin: 0;
  background: color-mix(in oklab, #ee6a4f var(--slipped), #e3d4b2);
  font-size: 0.8rem;
  line-height: 1.5rem;
}
.core li:last-child { border-radius: 0 0 8px 8px }
.core.undug ol { opacity: 0.4 }

@media (max-width: 62rem) {
  .notes { margin-top: 1.25rem; padding: 1rem }
  .cores { gap: 0.3rem }
  .core figcaption span { font-size: 0.68rem }
}
