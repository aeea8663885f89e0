/* The plan of the bays. Its sizes are in ems, so that a printed plan can be set smaller. */
.bay-plans { display: flex; flex-wrap: wrap; gap: 1em 1.8em; justify-content: center; font-size: 16px; }
.bay h3 { margin: 0 0 0.4em; font-size: 1.05em; text-align: center; }
.holds { display: flex; gap: 0.25em; justify-content: center; }

/* A bay with fewer deck tiers is lowered, so that all the lids are level. */
.lowered-1 { padding-top: 2.35em; }
.lowered-2 { padding-top: 4.7em; }

.stacks { display: flex; gap: 0.3em; padding: 0 0.2em; border: 0.14em solid transparent; border-top: 0; }
.stacks.in-deck { border-bottom: 0; }
.stacks.in-hold { padding-top: 0.25em; border-color: var(--ink); background: #8a6d351f; }

.tier {
  display: grid;
  grid-template: 2.35em / 2.8em 2.8em;
  outline: 1px dotted #8d7a55;
  outline-offset: -1px;
}

.tier > * { grid-row: 1; }
.span-fore { grid-column: 1; }
.span-aft { grid-column: 2; }
.span-whole { grid-column: 1 / 3; }

.lid {
  border: 1px solid var(--ink);
  background: #7a5a33;
  color: #fff8e6;
  font-size: 0.75em;
  letter-spacing: 0.1em;
  line-height: 1.35;
  text-align: center;
}

.lid.open { border-style: dashed; background: none; color: var(--rubric); }
.row-names { display: flex; justify-content: space-around; font-size: 0.85em; font-style: italic; }

.tile {
  position: relative;
  display: flex;
  flex-wrap: wrap;
  gap: 0 0.15em;
  place-content: center;
  align-items: center;
  min-width: 0;
  min-height: 0;
  height: auto;
  padding: 0;
  border: 1px solid var(--ink);
  border-radius: 0;
  color: var(--ink);
  font-size: inherit;
  line-height: 1;
}

.tile b { font-size: 0.95em; }
.tile .high-cube { margin-left: 0.3em; padding: 0.05em 0.15em; border: 1px solid; font-size: 0.7em; font-weight: bold; }
.tile svg { width: 0.75em; height: 0.75em; }
.tile small { flex-basis: 100%; color: inherit; font-size: 0.75em; line-height: 1; text-align: center; }

.tile.due { box-shadow: inset 0 0 0 2px var(--ink); }

.tile.flagged::after {
  content: "†";
  position: absolute;
  inset: auto 0 0 auto;
  padding: 0.1em 0.15em 0.2em;
  background: var(--rubric);
  color: #fff;
  font-size: 0.75em;
  font-weight: bold;
}

@media screen and (max-width: 30rem) {
  .bay-plans { font-size: 13px; }
}
