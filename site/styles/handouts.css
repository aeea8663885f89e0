/* The loading plan and the answer sheet, which the browser breaks into pages. */
.handout { background: #fff; font-size: 10.5pt; line-height: 1.3; overflow-wrap: break-word; }
.handout header { display: flex; flex-wrap: wrap; gap: 0 1em; align-items: baseline; justify-content: space-between; border-bottom: 3px double var(--ink); }
.book .handout h2 { min-width: 0; border: 0; color: inherit; font-size: 1.8em; }
.handout > section > h3 { margin: 0.9em 0 0.25em; font-size: 1.15em; break-after: avoid; }
.handout p { margin: 0.55em 0; }
.handout .hint { font-size: 0.9em; }
.handout ol { margin: 0; padding-left: 1.6em; }
.handout li { margin: 0 0 0.1em; }
.handout .bay-plans { font-size: 12.5px; }
.handout .ship-picture { margin-top: 0.6em; background: none; }
.handout :is(.bay, .unbroken, .cargo-list, tr, li) { break-inside: avoid; }

.handout table { width: 100%; border-collapse: collapse; font-size: 0.95em; }
.handout :is(th, td) { height: auto; padding: 0.15em 0.5em; border: 1px solid #a99d86; color: inherit; font-size: inherit; white-space: normal; }
.handout th { font-style: italic; font-weight: normal; }
.handout .worksheet td { height: 2.2em; }
.worksheet th:nth-child(3) { width: 45%; }
.cargo-list .port-name .flag { margin-right: 0.25em; }

/* With a fifth column, what's shifted shares its room with what's shut out. */
.worksheet:has(th:nth-child(5)) th:is(:nth-child(3), :nth-child(4)) { width: 26%; }

.brief { font-style: italic; white-space: pre-line; }
.verdict { font-size: 1.25em; }
.handout .answers { columns: 19em; padding: 0; font-size: 0.92em; }
.handout .answers li { margin-left: 2.2em; }
.answers .extra { color: var(--rubric); font-weight: bold; }
.answers .extra::before { content: "† "; }

@media screen {
  .handout { width: min(100%, 210mm); margin: 0 auto; padding: min(14mm, 5%); overflow-x: auto; box-shadow: 0 1px 5px #2d241966; }
}

@page text-a4 { size: A4; margin: 14mm; }
@page text-letter { size: letter; margin: 14mm; }
@page text-a3 { size: A3; margin: 14mm; }

@media print {
  body:has(.paper-a4 .handout) { page: text-a4; }
  body:has(.paper-letter .handout) { page: text-letter; }
  body:has(.paper-a3 .handout) { page: text-a3; }
}
