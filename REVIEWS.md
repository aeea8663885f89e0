# Reviews

## 2027-01-08, at 29b84b3

### What was tried

All of it was in Chromium, on the site that `stet release` builds.

- 150 random lessons, with later cargo and high cubes, were checked against a separate model written for this review. Every tally agreed, and every listed lift could be done by hand. On a random scale and paper for each, the card had every container once, at its size and with its lettering, and nothing overlapped or crossed a margin.
- About 5,000 random presses went through all five chapters, with Undo and Redo. By script: dragging and swapping, changing the route during a voyage, saving and opening a file twice, replacing a lesson and getting it back, a second tab, and a stored lesson cut short.
- Files that were cut short, doubled, nested or in the wrong encoding were refused, as was a short high cube, and the lesson stayed. Names with markup, control characters, the widest letters and right-to-left scripts were tried.
- With 300 containers, no chapter took more than two seconds. The card printed to PDF at one page a sheet, as a smaller lesson did from a narrow window. Nothing was built in real card.

### Bugs

**1. Ports named in Hebrew or Arabic are printed in the wrong order on the loading plan, and by the wrong marks.**

- **Input.** In Under the Hatch, rename Rotterdam (the disc) to `חיפה` (Haifa), and Lisbon (the triangle) to `אשדוד` (Ashdod). Open The Papers, and look at the route under the picture.
- **Right answer.** From Felixstowe → ● Haifa → ▲ Ashdod → ■ Genoa → ◆ Piraeus. That's the order that she gave and that the answers use, and those are the marks on the card.
- **What it did.** On the screen and with the print styles, the line reads: From Felixstowe → ● Ashdod ▲ → Haifa → ■ Genoa → ◆ Piraeus. The arrows lead to Ashdod first, and Ashdod's name follows Haifa's mark. With all four ports named in Arabic (`جدة`, `العقبة`, `السويس`, `بورسعيد`), the arrows run through the whole voyage backwards. The tally lower down has the right order, so the sheet contradicts itself, and a student who follows the arrows works a different voyage from the answer sheet's. Nothing warns of it. The page's text is in the right order, so it shows only in a picture or in measured positions.
- **Also.** The answer sheet's heading for such a port has its count on the wrong side of the name. It reads "8 :Jeddah extra lifts" for "Jeddah: 8 extra lifts", where Jeddah is `جدة`.

### For the owner to decide

These were seen too. Each looks deliberate, or follows from a rule in README.md, but could hurt.

- **A replaced lesson can be lost sooner than the page says.** Its question says "Undo brings it back only until you leave this page". But one change in a second tab empties the first tab's Undo, even if that change is undone, and Undo goes back only 200 steps. Either way, a lesson that she hadn't saved was gone with the page still open.
- **One high cube on deck can stop a lesson printing at 1:100.** In Under the Hatch, give bay 3 four rows and three hold tiers. It prints on 10 sheets of A3 at 1:100. Make No. 8, on deck in bay 1, a high cube. Hold 3 is now too large for A3, the largest paper, though no high cube ever goes in it. This is README's open question.
- **Moving a later container to an offered place can shut it out, with no lid involved.** README names only the case of a lid. In An Empty Ship, with everything for Reykjavik and on deck in bay 1, row 1, load a short one fore at Leith. At Bergen, load a short one aft (No. 2) and a long one on top (No. 3). Take No. 1 off at Leith, which shuts out No. 3. At Bergen, move No. 2 to the fore end. No. 3 now goes aboard, and No. 2 is shut out. The list of traps does say so.

## 2027-01-08, a second review, at 3c09691

### What was tried

This looked where the review above didn't, again in Chromium, on the site that `stet release` builds. The code is unchanged, so that review's bug is still open.

- 1,900 random edits were each compared with a separate model of what was asked for: loading, moving, swapping, readdressing and taking off cargo at any loading port, and changing bays, lids and ports. Some were undone and redone. All agreed.
- The PDFs were looked at: the card and the loading plan in dark mode, the card with a menu open and with a large minimum font, and the card and answers for 300 containers with the widest names. No fault was seen.
- No work was lost by going Back to the page after another tab had changed the lesson, by a frozen tab, or by three kills of the browser. Titles with slashes, emoji or Chinese were saved and opened again, as were files with a byte order mark and with tied, negative or huge turns.
- Real keys, Japanese input, keys pressed behind the Replace question, dragging by touch, Play, and a voyage that calls at one port twice were tried.

### Bugs

**1. If she calls at a port twice, the students aren't told which call loads its cargo, so they can't work out the answers.**

- **Input.** In An Empty Ship, add two ports, and name them Bergen and Oslo. She now sails from Leith to ● Bergen, ▲ Reykjavik, ■ Bergen and ◆ Oslo. At Leith, load a long one for Reykjavik in bay 2, row 1, hold tier 1. At the first Bergen, load a long one for Oslo in bay 2, row 1, deck tier 1 (No. 2). Then make the same lesson again, but load No. 2 at the second Bergen.
- **Right answer.** The first lesson costs 2 extra lifts, since No. 2 is on lid 2 at Reykjavik, and the second costs none. So what the students get has to say which Bergen loads No. 2. SPEC.md says that the answers must match the printed cargo, and a ship that calls at a port on the way out and on the way back is ordinary.
- **What it did.** The answer sheets give 2 and none, rightly. But the two loading plans are identical apart from the edition code (77295F and EE9612), and so is the card. Each plan says "Cargo from Bergen, in loading order", and each base says "Loaded at Bergen", with no mark, though the route, the tally and the "For" column do have the marks. A student who loads No. 2 at the first Bergen counts 2, and the second lesson's answer sheet says none. The page takes the repeated name with no warning.
- **Also.** In The Cargo, "Loading at" offers Leith, Bergen, Reykjavik and Bergen, with only their order to tell the two apart.

**2. With the cursor in a text field, Ctrl+Z doesn't do what README.md says.** This one is small, and the Undo button puts it right.

- **Input.** In The Odd Pair, select "Colombo" and type "Galle" over it. Press Ctrl+Z. Or, after typing that, press "Remove bay 2", click in Durban's field, and then press Ctrl+Z.
- **Right answer.** README.md says that Ctrl+Z undoes, "taking each visit to a field as one step". So the first should give Colombo again, and the second should bring back bay 2 and its six containers.
- **What it did.** Both leave the port named "Gall". In the second, the bay stays off, and the letter goes from a field that she wasn't in. Ctrl+Z straight after "Add a port" does nothing, since that leaves the cursor in the new field.

### For the owner to decide

- **A + can offer a place that shuts the container out at once,** as README.md says. Take one bay with 2 rows, a lid for each, 2 hold tiers and 1 deck tier. At Leith, hold row 1 gets shorts for Oslo (fore) and Riga (aft) under a long for Riga. Hold row 2 and both deck stacks each get a long for Riga. At Oslo, press the + in row 2, hold tier 2. The new container is shut out, since the shifted long takes that place. The list of traps does say so.
- **A misspelt name in a file edited by hand is passed over with no warning.** New over Old, with `"later"` changed to `"Later"`, opens without its later cargo, as Edition F0B239. A container with `"heigth": "high_cube"` opens at ordinary height.
