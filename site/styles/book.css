/* The page of the book, its headings and its figures. */
body { background: #d9cba6; }

.book {
  max-width: 84rem;
  min-height: 100dvh;
  margin: 0 auto;
  padding: 1.4rem clamp(1rem, 3.5vw, 3rem) 3rem;
  background: var(--paper);
  box-shadow: inset 0 0 5rem #b8975433, 0 0 1.5rem #5a451f44;
}

.masthead {
  display: flex;
  flex-wrap: wrap;
  gap: 0.75rem 2rem;
  align-items: end;
  justify-content: space-between;
  padding-bottom: 0.8rem;
  border-bottom: 4px double var(--ink);
}

h1, h2, h3 { font-variant: small-caps; font-weight: 500; letter-spacing: 0.05em; }
h1 { font-size: clamp(1.4rem, 4vw, 2.3rem); line-height: 1.1; }
h1 i { color: var(--rubric); font-variant: normal; letter-spacing: 0; }
.masthead p { margin: 0; font-style: italic; }

.unread { width: 100%; --gap: 0.5rem; }
.unread .alert { display: flex; flex-wrap: wrap; gap: 0.5rem 1.5rem; align-items: center; }
.unread p { flex: 1 1 20rem; min-width: 0; }
.unread code { display: block; overflow: hidden; padding: 0; background: none; font-style: normal; text-overflow: ellipsis; white-space: nowrap; }

.contents { display: flex; flex-wrap: wrap; gap: 0 clamp(0.2rem, 3vw, 3rem); justify-content: safe center; border-bottom: 1px solid var(--ink); }
.contents [role=tab] { font-size: clamp(1rem, 2.4vw, 1.2rem); font-variant: small-caps; }
.contents [role=tab][aria-selected=true] { color: var(--rubric); }

@media screen and (max-width: 30rem) {
  .masthead .row { gap: 0; }
  .masthead .row > button { padding-inline: 0.5rem; }
}

/* Figures */
figure { margin: 0; }
figcaption { margin-top: 0.4rem; font-size: 0.95rem; font-style: italic; text-align: center; }
figcaption b { font-style: normal; font-variant: small-caps; }

.ship-picture {
  display: block;
  width: 100%;
  border: 1px solid var(--ink);
  background: var(--card);
  stroke: var(--ink);
  stroke-linejoin: round;
}

:where(svg text) { fill: var(--ink); stroke: none; }

.flag { display: inline-block; flex: none; width: 1.3em; height: 0.95em; vertical-align: -0.12em; }
.port-name .flag { margin-right: 0.4em; }

/* A notice may quote a long word from a file. */
.toasts { overflow-wrap: anywhere; }
