# Cut and Fold Container Ship

A page for designing card models of a small container ship, so that stowage students can unload a voyage by hand. It has five chapters.

1. **The Ship.** Shape up to four bays, give each one lid or two, and name up to six ports.
2. **The Cargo.** Choose where you're loading. Press a + to load a container, and press or drag one to change it. The traps are listed as you go.
3. **The Voyage.** Step through every lift of the crane, or let it play.
4. **The Model.** Print the holds, lids and containers on card, and see how each one folds.
5. **The Papers.** Print the students' loading plan and, separately, the answer sheet.

The lesson is kept in the browser. **Lessons** has samples, and **Save a copy** writes a file. Undo takes each visit to a field as one step. Wherever the cursor is, Ctrl+Z always gives the same lesson as the Undo button, and Ctrl+Shift+Z as Redo. Neither does anything behind an open question.

The page asks before it replaces any lesson but a sample, and before it's left with work that the browser couldn't store. Undo can't bring back a replaced lesson once you leave the page, change the lesson in another tab, or make 200 more changes.

Print at 100% on card no thicker than 0.25 mm, and measure the 50 mm bar on the first sheet. All three printouts bear an edition code, by which answers can be matched to card.

A file opens with all that it says, or is refused. So one with a field that the page doesn't know, at any depth, is refused by a notice that names such a field, and the lesson stays. A lesson that's stored in the browser is read even if it has one.

If a stored lesson can't be read, the page shows a sample, and a notice offers the stored text for download, exactly as it was. The notice stays through changes, reloads and downloads, until the instructor discards the text and confirms that. Each such text has a notice of its own.

    stet run --watch                 # serves it at http://127.0.0.1:8080
    stet prove --thorough
    stet test --thorough --scripts   # needs Node 22.15 and Chromium
    stet release                     # writes the site to site/dist

It's written in Stet, whose pages are experimental. It has been tried only in Chromium, and printed only to PDF. Nobody has yet built it in real card, so the clearances, of a millimetre or two, are a judgement. A lid may jam on thicker card, and a container in a full middle row may be hard to grip. Build Hold 3 of Under the Hatch, with its lid and a tier of cargo, before printing for a class.

## Where the brief was open

These rules are printed on the loading plan, apart from the first.

- A long container may stand on two short ones, but a short one never stands on a long one.
- Each lift of another port's container is one extra lift, so off and back on is two. Lids aren't counted.
- A shifted container goes back in its own stack, as low as it will go.
- If a long one would no longer sit level there, it goes on the first level deck stack that has room, or else in the first such stack of a hold opened at that port, before its lid goes back. Stacks are tried by bay and then by row, and the lowest number goes first. No lid comes off just to make room. If there's no such place, it stays ashore.

The sentence that gives the voyage's cost, in The Cargo and on the answer sheet, names every container that stays ashore or is shut out. Weights are printed and added up, but don't limit the stacking. A piece that's too large for the paper is named, and no card is printed until the scale or the paper changes. Larger paper is suggested only if some paper on offer takes every piece at that scale.

The scale and the paper stay with the browser, and aren't saved with a lesson. To reprint one sheet on another computer, set both from that sheet's heading, since the edition code leaves them out.

## Later cargo

Cargo can be loaded at any call but the last, for a port after it. A later container keeps its stack, its end and its turn in that stack, but no tier. A lesson has 300 containers at most. If it has later cargo, its loading plan gives these rules too.

- A lid also comes off if the port has cargo planned for its hold.
- Shifted containers get their places first, and a hold opened for loading counts as opened.
- New cargo then goes in its stacks, in turn, as low as it will go, and at no extra lift. The holds are listed before the deck, each by bay and then by row.
- One whose stack is full or uneven, or that's short and would stand on a long, is shut out. The rest are still tried.
- A shifted long container that found no place then tries again: its own stack, then the deck, then an opened hold.

Its tally has a blank "Shut out" column, whether or not any container is.

The plan offers a + wherever she has room as she sails, and a container that's placed or moved takes the last turn in that stack. It can still be shut out at once, and the page then says so. Opening its lid may let a shifted container in first. It can also happen with no lid involved, as when moving it lets in one that was shut out, which then takes its place. Those shut out are shown under the plan. Only a port's own cargo stops one of its containers being moved or taken off.

A change to earlier cargo, tiers or lids is never refused for later cargo's sake, and what it shuts out stays in the lesson. Later cargo goes with its row, its bay or its loading port, or when no port is left after that. An order of ports, or a file, that leaves a container bound for no later port is refused, and the container is named. A notice names up to 20, and counts the rest.

These must always hold.

- No container is aboard before its loading port. Each prints exactly once, and is landed at its port, left ashore or shut out, exactly once.
- She leaves every port properly stacked, and every listed lift can be done by hand in that order.
- A lesson with no later cargo keeps its edition code, card and answers, apart from how its ports are named, as below.

## High cubes

A long container can be a high cube, 2,896 mm tall where the others are 2,591 mm. The choice is offered at every loading port, for the next container and for a selected one, even if that's buried or shut out. A high cube takes one tier, and is placed, moved, swapped and shifted like any long one. Its card says "HC" on its top and both sides, and so does its tile. The pictures show it taller, and the lists call it "long, HC".

Once a lesson has a high cube, even on deck, every hold is printed deep enough for a full load of them, since a shift or a student may put one in any hold. The pictures show them deeper too. A hold that fitted the paper at 1:100 or 1:125 may then need larger paper or a smaller scale. The deeper holds have half a millimetre to spare for each tier, where others have one, so that any ship still fits A4 at 1:150.

These must always hold.

- A high cube's card is a real one at the chosen scale, to a tenth of a millimetre.
- A short container is never a high cube, and a file that says otherwise is refused.
- Making a container a high cube changes no lift and no count in the answers.
- A lesson with no high cube keeps its edition code, card and answers, apart from how its ports are named, as below.

## The names of ports

Where a call is spelt the same as another call or the home port, its mark is added in words wherever it's named with no mark beside it: "Bergen (square)". A base never has a drawn mark, since that says where to land. The home port keeps its plain name, and no edition code changes.

Capitals count as spelling. What doesn't show in print is ignored: spaces at the ends, doubled spaces, invisible characters and how an accent was typed. A call that she herself names "Bergen (square)" gets its own mark too, if another call is already shown by that name.

A name in Hebrew, Arabic or another right-to-left script reads in its own direction, on every screen and printout. The marks, arrows, numbers and words around it keep their usual order.

This must always hold.

- From their plan and card alone, students can tell the order of the calls, and which call loads each container.

## What's proved

The proofs cover how the page works out the voyage, its lifts, the flat shape of each piece (its net) and the layout of the sheets. In the code, those are `sail`, `lifts`, `Piece.net` and `pack`. That the screens and printouts use the right lesson, and show those results truly, is only tested. Nor is it proved that the page never stops with an error.

- **One scale.** A container, whether a high cube or not, is a real one at the chosen scale, to a tenth of a millimetre. Two short ones are as long as a long one, or up to a millimetre less. A hold has one to five millimetres to spare each way, when it's full of the lesson's tallest containers. Its lid is one to two millimetres longer and wider than the hold. Each piece's net has panels of just those sizes.
- **Each piece prints exactly once:** every container, with its number, port, weight and height, even one that's shut out, and every hold and its lid. No other does.
- **No piece overlaps another or crosses the 10 mm margin.** Nor do a piece's own panels and tabs overlap. Any ship fits any of the papers at 1:150 and 1:200. At the other scales, printing is refused only for a piece that doesn't fit under the heading either way round, with a millimetre to spare.
- **The answers match the cargo.** The voyage starts with the home port's containers, and each port gets what the last one left. At a port, a lid comes off just when its hold has cargo for that port, or is to get new cargo there. A container comes off just when it's for that port, stands over one that is, or is on such a lid. Each comes off once, for a true reason, and never from under another.
- **No container is lost or changed.** Over the voyage, each is landed at its own port, left ashore at an earlier one or shut out, exactly once, with its number, port, weight, length and height. None is aboard before its loading port, or carried past its own.
- **Shifted containers go back by the rules above.** Each returns to its own stack, at the same end and in the same order, unless it's long and has no level place there. Those take the first level stacks that have room, on deck and then in the holds opened at that port, lowest number first. That holds before the new cargo goes in, and again for the second try. None stays ashore while the deck or one of those holds has a level place for it.
- **New cargo goes in by its rules.** Each port tries each of its own containers once, in the planned stack and at the planned end. One is shut out only if it has no proper place when it's tried, and the reason is true. Nothing is put under a container that's already aboard, and she leaves every port properly stacked. That a port tries its containers in the loading plan's order is only tested.
- **Every extra lift is counted and listed:** two for each container that's in the way, less one for each that stays ashore. A port's list of lifts has every container and lid that comes off or goes back, and no others. It fills the holds and then the deck, from the bottom up. No lid comes off twice at one port. A lid moves only when it's clear, a hold is worked only while its lid is off, and the deck only while the lid is on. That the list loads just the new containers that found a place, and that the answers name the rest as shut out, is only tested.

## What's checked as it runs

**Every lesson can be stacked and sailed.** These rules are checked on every change, and whenever a lesson is read. A change or a file that breaks one is refused, and it's proved that nothing gets round the check.

- The home cargo is bound for ports on the route, and is properly stacked: inside the ship, with no shared place or number, nothing unsupported, and no short container on a long one.
- Each later container has a row of the ship, a number of its own and a later port.
- There are at most 300 containers in all.

That an accepted change is the one the instructor asked for is only tested.

That a short container is never a high cube is checked whenever a container is made or read.

## What's only tested

- **The card as it's drawn.** In Chromium, each kind of piece and the 50 mm bar are measured at every scale, and margins and overlaps at every scale on every paper. Sheets with the same heading have the same pieces. Each container's lettering is read back, and so are the lines to cut and fold.
- **The printout.** test/print.mjs prints the largest lesson, of 300 containers, to PDF at 1:150 on each size of paper, and on A4 with 108 high cubes. In the PDF it checks the pages, the bar, the margins and the number of outlines.
- **Folding.** Nets, folded in space, make their solids, with a tab for each seam. Every tab tapers at both ends.
- **The words.** The loading plan's rules are compared word for word, beside the answers to a lesson that needs them all. Page tests read back the plans, tallies and answers.
- **The names of ports.** No two calls read alike, in random routes of names that could be mistaken for each other. Every chapter is searched for a repeated name that has no mark. test/direction.mjs measures the order of the letters with right-to-left names, in every chapter, and the route and the answers' first heading with the print styles too.
- **The advice on paper** is followed for a hold of every shape, with high cubes and without.
- **Opening a file.** Every field is tried in every kind of object, and random lessons are saved and opened again.
- **What the ship and the quay hold between lifts.** Random voyages, with later cargo and without, are replayed lift by lift. They also agree with a separate model of a student with piles of card, and so does the answer sheet for home cargo.
- **Lessons with no later cargo are as they were.** The answers to 60 random voyages are pinned word for word, and so are the edition code and the text of the card and papers for an older file of Under the Hatch.
- **High cubes change no answer.** Random voyages give the same lifts and counts with them as without. The edition code, card and answers are pinned for a file of New over Old from before there were any.
- **How a high cube is shown.** Its "HC" is read back from the card, the tiles and the lists, and measured clear of the other lettering at every scale. In the pictures, its height and what rests on it are measured aboard, on the quay and as the crane takes hold.
- **Changing later cargo,** and what becomes of it as the ship, the route or earlier cargo changes.
- **The edition code** changes with each part of a bay, a container or a port of call, and stays the same for a saved lesson. It follows a later container's turn in its stack. Otherwise it doesn't depend on the order in which containers were placed, or in which a file lists them. Nor do the tallies. A file's order can only break a tie on the answer sheet: which of two lifts is listed first, or which of two blocked containers is named. It leaves out the title, the brief, the home port's name, the scale and the paper. It's a checksum, so about one pair of designs in 17 million shares a code.
- **Keeping her work.** test/crash.mjs kills the browser and finds the last change again. Page tests cover Undo in each kind of field, by button and by key, and its keys with the focus on each control. They also cover replacing a lesson, each limit on bringing it back, full storage and a second tab. Unread texts are downloaded and discarded in random sessions of two tabs, and test/unread.mjs discards one with Chromium's storage really full.
- **The keyboard and dragging.** Each list can be looked through by its arrow keys, test/focus.mjs sees that controls show the focus, and the plan keeps still during a drag at three widths.

## The code

In site/src, rules/ has the ship and the voyage, and card/ has the sizes, nets and packing. Neither has vars or views. The files named `*_rules.stet` define what the claims say, and are never run. A field that's added to a saved lesson has to be listed in rules/lesson_file.stet too. state/ has what the page remembers, figures/ and print/ draw, and chapters/ has the screens.

The page uses Stet's look, tabs, menus, dialog, toasts, shortcuts, uploads, icons, undo, sortable, zoomable and data_table. It leaves two parts that might have fitted. The printed tables are plain ones, since paper needs every row and blank cells to write in, and has no use for data_table's sort buttons or scrolling. The few hover texts are `title`s, since widgets/tooltips also opens on the keyboard's focus, where it would cover the next containers on the plan.
