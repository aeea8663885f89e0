/* Each chapter has a column of text and controls, beside its plates. */
.spread { display: grid; grid-template-columns: 19rem minmax(0, 1fr); gap: 1.8rem; margin-top: 1.2rem; }
.margin, .plates { display: flex; flex-direction: column; gap: 1rem; min-width: 0; }
.margin { padding-right: 1.6rem; border-right: 1px solid var(--border); }
.margin section { display: grid; gap: 0.55rem; }
.margin p { margin: 0; line-height: 1.35; }
.spread h2 { margin: 0; border-bottom: 1px solid var(--ink); color: var(--rubric); font-size: 1.15rem; }

.opening::first-letter { padding-right: 0.35rem; color: var(--rubric); initial-letter: 2; }

@media screen and (max-width: 56rem) {
  .spread { grid-template-columns: minmax(0, 1fr); }

  /* The plates come straight after the controls that change them. */
  .margin { display: contents; }
  .margin > :not(:first-child) { order: 1; }
}

/* The ship */
.bay-controls { display: grid; gap: 0.25rem; width: 11.5rem; margin: 0.5rem auto 0; }
.stepper { display: grid; grid-template-columns: 1fr auto 1.6rem auto; align-items: center; }
.stepper b { text-align: center; }
figcaption button { margin-left: 0.6rem; font-style: normal; }
.route li { padding: 0; border: 0; background: none; box-shadow: none; }
.port-row { display: flex; flex: 1; gap: 0.4rem; align-items: center; min-width: 0; }
.port-row input { flex: 1; min-width: 0; width: 0; }

/* The cargo */
.hint { color: var(--muted-foreground); font-size: 0.95rem; font-style: italic; }
.choices { display: grid; grid-template-columns: repeat(2, minmax(0, 1fr)); gap: 0.3rem; }
.choices > button { padding-inline: 0.5rem; }
.choices .port-name { width: 100%; overflow: hidden; text-align: start; text-overflow: ellipsis; }
.choices [aria-pressed=true] { border-color: var(--ink); background: var(--ink); color: var(--paper); }
.swap { display: grid; grid-template-columns: minmax(0, 1fr) auto; gap: 0.3rem; }
.margin ul:not(.route) { margin: 0; padding-left: 1.1rem; font-size: 0.95rem; line-height: 1.3; }
.margin h3 { margin: 0 0 0.2rem; font-size: 1.05rem; }

.tile.open-slot { border: 1px dashed var(--rubric); background: #fffaf0aa; color: var(--rubric); }
button.tile { cursor: pointer; }
button.tile:hover { box-shadow: inset 0 0 0 1px var(--ink); }
.tile[aria-pressed=true] { z-index: 1; outline: 3px solid var(--rubric); }
.cargo-plan { user-select: none; }
.tile.earlier { border-color: #a39578; background-image: linear-gradient(#f0e9d8cc 0 0); color: var(--muted-foreground); }
.aboard.earlier { stroke: #a39578; --ink: var(--muted-foreground); }
.aboard.earlier > :first-child { fill: #ece4d0; }
.shut-out { display: flex; flex-wrap: wrap; gap: 0.4em 1.2em; justify-content: center; margin-top: 0.8em; font-size: 16px; }
.shut-out h3 { flex-basis: 100%; margin: 0; color: var(--rubric); font-size: 1.05em; text-align: center; }
.shut-out i { font-size: 0.85em; }
.shut-out .tile { width: 2.8em; height: 2.35em; margin-inline: auto; }
.shut-out .span-whole { width: 5.6em; }
.manifest :is(th, td) { padding: 0.3rem 0.5rem; background: var(--card); overflow-wrap: anywhere; }
.manifest :is(th, td):last-child { padding-right: 1rem; }

.tile.carried {
  position: fixed;
  z-index: 5;
  width: 45px;
  height: 38px;
  box-shadow: 0 4px 10px #2d241966;
  pointer-events: none;
  translate: -50% -50%;
}

.tile.carried.long { width: 90px; }

/* The voyage */
.transport { display: grid; grid-template-columns: 3fr 4fr 4fr; gap: 0.3rem; }
.transport button { padding-inline: 0.3rem; }
.tally b { color: var(--rubric); font-size: 1.5rem; }
.narration { min-height: 1.5em; font-size: 1.1rem; }
.call { display: flex; gap: 0.5rem; align-items: baseline; justify-content: space-between; border-bottom: 1px dotted var(--input); }
.call small { white-space: nowrap; }
.call[aria-pressed=true] { font-weight: bold; }
.lifts { margin: 0; padding-left: 2em; font-size: 0.9em; line-height: 1.25; }
.lifts li { margin: 0; padding: 0.12em 0; }
.lifts button { display: inline-block; line-height: inherit; vertical-align: top; }
.lifts .extra { color: var(--rubric); }
.lifts .latest { background: var(--accent); }

/* The model */
.folding { width: 100%; max-height: 20rem; border: 1px solid var(--ink); background: var(--card); }
.folding .edge { stroke: var(--ink); stroke-linejoin: round; vector-effect: non-scaling-stroke; }
