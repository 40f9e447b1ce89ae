/* What an expedition adds to the first screen, the header and the verdict. */
.offer { display: grid; gap: 0.4rem; padding-top: 0.75rem; border-top: 1px solid var(--edge) }
.offer > button:not(.link, .primary) { min-height: 2.6rem; border: 1px solid var(--lamplight); background: var(--raised-soil); color: var(--lamplight); font-weight: 600 }
.controls:has(.offer > .primary) > button { min-height: 2.6rem; border: 1px solid var(--edge); background: var(--raised-soil) }
.offer > button.link { justify-self: center; color: var(--faint-text); font-size: 0.9rem; text-decoration: underline }

/* Someone who's in the middle of an expedition needs its button in sight more than the steps. */
main:has(.progress) .steps { display: none }
.progress { display: flex; flex-wrap: wrap; justify-content: center; gap: 0 0.9rem; text-align: center }
.progress small { flex-basis: 100%; color: var(--faint-text); font-size: 0.9rem }

.bests { display: grid; grid-template-columns: repeat(3, 1fr); gap: 0.3rem; margin: 0; text-align: center }
.bests dt { color: var(--faint-text); font-size: 0.8rem; font-weight: 400 }
.bests dd { margin: 0; font: 600 1.3rem/1.2 var(--font-heading) }

.standing { display: flex; flex-wrap: wrap; gap: 0 0.7rem; margin: 0 0.5rem 0 0; padding: 0.3rem 0.8rem; border-radius: 1rem; background: var(--notice); white-space: nowrap }
.standing b { color: var(--lamplight) }

/* The points share the verdict's line, so that the board stays put. */
.story:has(> .award) { display: flex; flex-wrap: wrap; align-items: center }
.story:has(> .award) > p { order: 1; flex-basis: 100% }
.award { display: inline-flex; align-items: center; gap: 0.3rem; padding: 0 0.55rem; border-radius: 1rem; background: var(--notice); font-size: 0.9rem; line-height: 1.6; white-space: nowrap }
.award.won { background: var(--lamplight); color: var(--outline) }

.give-up { display: grid }

.total { display: flex; flex-wrap: wrap; align-items: center; gap: 0 1rem }
.total b { color: var(--lamplight); font: 700 3.2rem/1 var(--font-heading) }
.total .award { font-size: 1.05rem }
