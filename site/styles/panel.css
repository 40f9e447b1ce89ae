/* The words and buttons beside the board. layout.css places them. */
.story { display: grid; gap: 0.6rem }
.story h2 { margin: 0; font-size: 1.7rem; line-height: 1.15; letter-spacing: 0 }
.story p:not(.caution) { color: var(--soft-text) }

.controls { display: grid; gap: 0.75rem }
:is(.story, .controls) p { margin: 0 }
.controls button.primary { min-height: var(--main-button); font-size: 1.05rem; font-weight: 600 }
button[aria-disabled="true"] { opacity: 0.5 }
.ways-out { display: flex; flex-wrap: wrap; gap: 0.3rem }
.ways-out > * { flex: 1 }
.hint { color: var(--faint-text); font-size: 0.9rem; text-align: center }

.steps { display: grid; gap: 0.5rem; margin: 0; padding-inline-start: 1.4rem; color: var(--soft-text) }
.steps li { margin: 0 }
.steps b, .steps ::marker { color: var(--lamplight); font-weight: 600 }

.invited, .unsaved { padding: 0.6rem 0.8rem; border-radius: 8px; background: var(--notice) }
.unsaved { color: var(--bad) }
.caution { padding: 0.35rem 0.7rem; border-radius: 8px; background: var(--notice); color: var(--bad); font-size: 0.9rem }
.toast { overflow-wrap: anywhere }

.choice { display: flex; align-items: center; gap: 0.3rem }
.choice > span { flex: 0 0 3.8rem; color: var(--faint-text) }
.choice button { flex: 1; min-width: 0; min-height: 2.6rem; padding: 0; border: 1px solid var(--edge); background: var(--raised-soil) }
.choice button[aria-pressed="true"] { border-color: var(--paper); background: var(--paper); color: var(--outline); font-weight: 600 }
