@import "stet/look";
@import "./styles/panel.css";
@import "./styles/board.css";
@import "./styles/stack.css";
@import "./styles/hen.css";
@import "./styles/cutaway.css";
@import "./styles/notes.css";
@import "./styles/expedition.css";
@import "./styles/shafts.css";
/* This comes last, since its queries override the others. */
@import "./styles/layout.css";

@palette { color: #f2b63c; gray: warm }

:root {
  background: var(--soil);
  scrollbar-gutter: stable;
  --font-size: 1rem;
  --font-heading: "Iowan Old Style", "Palatino Linotype", Palatino, Georgia, serif;
  --radius: 10px;
  --soil: #2b1d14;
  --raised-soil: #3a291c;
  --notice: #4a3420;
  --edge: #5a432f;
  --outline: #33231a;
  --paper: #f6ecd4;
  --soft-text: #dccbb0;
  --faint-text: #c3b092;
  --lamplight: #ffd257;
  --good: #9fd685;
  --bad: #ff9b85;
}

/* Each level has its own ink, on its plan, on its tracing and wherever else it's named. */
.level-0 { --ink: #c8623a }
.level-1 { --ink: #2f8f8c }
.level-2 { --ink: #8562c0 }
.level-3 { --ink: #679a3c }
.level-4 { --ink: #c04f80 }
.level-5 { --ink: #437cc8 }
.level-6 { --ink: #b58a1c }

@media (prefers-reduced-motion: reduce) {
  *, ::before, ::after { animation: none !important; transition: none !important }
}
