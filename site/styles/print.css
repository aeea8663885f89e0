/* What goes to the printer, and its preview on the screen. */
.card-sheet { display: block; background: #fff; }
.cut, .fold, .ruler { fill: none; stroke: #000; stroke-width: 2.5; stroke-linecap: round; }
.fold { stroke-width: 1.5; stroke-dasharray: 12 10; }

@media screen {
  .proofs { display: grid; grid-template-columns: minmax(0, 5fr) minmax(0, 3fr); gap: 1.2rem; align-items: start; }
  .sheets { display: grid; grid-template-columns: repeat(auto-fill, minmax(5.5rem, 1fr)); gap: 0.7rem; }
  .card-sheet { width: 100%; height: auto; }
  .enlarged, .sheets > button { padding: 0; box-shadow: 0 1px 5px #2d241966; }
  .sheets > [aria-pressed=true] { box-shadow: 0 0 0 2px var(--ink); }
}

@media screen and (width > 40rem) {
  .proofs > .enlarged { position: sticky; top: 1rem; }
}

@media screen and (max-width: 40rem) {
  .proofs { grid-template-columns: minmax(0, 1fr); }
}

/* A sheet of card draws its own margins. */
@page card-a4 { size: A4; margin: 0; }
@page card-letter { size: letter; margin: 0; }
@page card-a3 { size: A3; margin: 0; }

@media print {
  :root, body, .book { max-width: none; min-height: 0; margin: 0; padding: 0; background: #fff; box-shadow: none; }
  .book { print-color-adjust: exact; }
  .book :is(.masthead, .contents, .margin, .enlarged, .toasts) { display: none; }
  .book :is([role=tabpanel], .spread, .plates) { display: block; margin: 0; padding: 0; outline: 0; }

  body:has(.paper-a4 .sheets) { page: card-a4; }
  body:has(.paper-letter .sheets) { page: card-letter; }
  body:has(.paper-a3 .sheets) { page: card-a3; }

  .sheets > button { all: unset; display: block; }
  .sheets > button + button { break-before: page; }
  .card-sheet { max-width: none; }
}
