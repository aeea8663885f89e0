# Reviews

## 2027-01-08, at 29b84b3

### What was tried

All of it was in Chromium, on the site that `stet release` builds.

- 150 random lessons, with later cargo and high cubes, were checked against a separate model written for this review. Every tally agreed, and every listed lift could be done by hand. On a random scale and paper for each, the card had every container once, at its size and with its lettering, and nothing overlapped or crossed a margin.
- About 5,000 random presses went through all five chapters, with Undo and Redo. By script: dragging and swapping, changing the route during a voyage, saving and opening a file twice, replacing a lesson and getting it back, a second tab, and a stored lesson cut short.
- Files that were cut short, doubled, nested or in the wrong encoding were refused, as was a short high cube, and the lesson stayed. Names with markup, control characters, the widest letters and right-to-left scripts were tried.
- With 300 containers, no chapter took more than two seconds. The card printed to PDF at one page a sheet, as a smaller lesson did from a narrow window. Nothing was built in real card.

### Bugs

**1. Ports named in Hebrew or Arabic are printed in the wrong order on the loading plan, and by the wrong marks.**

- **Input.** In Under the Hatch, rename Rotterdam (the disc) to `חיפה` (Haifa), and Lisbon (the triangle) to `אשדוד` (Ashdod). Open The Papers, and look at the route under the picture.
- **Right answer.** From Felixstowe → ● Haifa → ▲ Ashdod → ■ Genoa → ◆ Piraeus. That's the order that she gave and that the answers use, and those are the marks on the card.
- **What it did.** On the screen and with the print styles, the line reads: From Felixstowe → ● Ashdod ▲ → Haifa → ■ Genoa → ◆ Piraeus. The arrows lead to Ashdod first, and Ashdod's name follows Haifa's mark. With all four ports named in Arabic (`جدة`, `العقبة`, `السويس`, `بورسعيد`), the arrows run through the whole voyage backwards. The tally lower down has the right order, so the sheet contradicts itself, and a student who follows the arrows works a different voyage from the answer sheet's. Nothing warns of it. The page's text is in the right order, so it shows only in a picture or in measured positions.
- **Also.** The answer sheet's heading for such a port has its count on the wrong side of the name. It reads "8 :Jeddah extra lifts" for "Jeddah: 8 extra lifts", where Jeddah is `جدة`.

### For the owner to decide

These were seen too. Each looks deliberate, or follows from a rule in README.md, but could hurt.

- **A replaced lesson can be lost sooner than the page says.** Its question says "Undo brings it back only until you leave this page". But one change in a second tab empties the first tab's Undo, even if that change is undone, and Undo goes back only 200 steps. Either way, a lesson that she hadn't saved was gone with the page still open.
- **One high cube on deck can stop a lesson printing at 1:100.** In Under the Hatch, give bay 3 four rows and three hold tiers. It prints on 10 sheets of A3 at 1:100. Make No. 8, on deck in bay 1, a high cube. Hold 3 is now too large for A3, the largest paper, though no high cube ever goes in it. This is README's open question.
- **Moving a later container to an offered place can shut it out, with no lid involved.** README names only the case of a lid. In An Empty Ship, with everything for Reykjavik and on deck in bay 1, row 1, load a short one fore at Leith. At Bergen, load a short one aft (No. 2) and a long one on top (No. 3). Take No. 1 off at Leith, which shuts out No. 3. At Bergen, move No. 2 to the fore end. No. 3 now goes aboard, and No. 2 is shut out. The list of traps does say so.
