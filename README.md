# Cut and Fold Container Ship

This page is for an instructor who teaches stowage with card models. She shapes a small container ship, names its ports, and loads it with a trap or two. The page then prints the holds, lids and containers on card, with a loading plan for her students and an answer sheet for herself. The students unload the voyage by hand, and count the extra lifts that the stow costs.

It runs in the browser, with no server. It's written in Stet, whose pages are experimental, and it has been tried only in Chromium, and printed only to PDF.

**Nobody has yet built it in real card,** so the clearances, of a millimetre or two, are a judgement. A lid may jam on thicker card, and a container in a full middle row may be hard to grip. Build Hold 3 of Under the Hatch, with its lid and a tier of cargo, before printing for a class.

## A first lesson

Run this in the project's folder, with Stet and Node 22.15 or later, and open http://127.0.0.1:8080.

    stet run --watch

The page has five chapters, which take a lesson from its design to paper.

1. **The Ship** is where you shape the bays and name the ports. Press **Lessons**, and choose the sample **An Empty Ship**, which sails from Leith to Bergen and then Reykjavik. Change its title to "Week 1".
2. **The Cargo** is where you load her. The next container starts as a long one of 18 tonnes, for Bergen. Press the lowest + in the hold of bay 1, row 1, to load No. 1. Then choose **Reykjavik**, press the + over No. 1, and press the + on the lid above that. The list of traps now says "The voyage costs 4 extra lifts", since No. 2 stands over No. 1, and No. 3 is on its lid.
3. **The Voyage** steps through every lift of the crane. Press **Play**, and it ends at "Extra lifts in all: 4".
4. **The Model** prints the card, and shows how each piece folds. Here there are 2 holds, 2 lids and 3 containers, and a long one folds to 81 × 16 × 17 mm. Press **Print 2 sheets of card**. The first is headed "Sheet 1 of 2 · Scale 1:150 · A4 · Edition 196438".
5. **The Papers** prints the loading plan and, separately, the answers. Press **Print the loading plan**, which lists 3 containers and 54 tonnes. Then press **Answer sheet**, and **Print the answer sheet**.

The answer sheet gives Reykjavik no extra lifts, and Bergen 4, which have daggers.

    1. † Lift No. 3 off: it is on lid 1, which must come off for No. 1.
    2. Take off lid 1.
    3. † Lift No. 2 off: it stands over No. 1.
    4. Land No. 1, from bay 1, row 1, hold tier 1.
    5. † Put No. 2 back, in bay 1, row 1, hold tier 1.
    6. Put lid 1 back.
    7. † Put No. 3 back, in bay 1, row 1, deck tier 1.

The lesson is kept in the browser as you work. **Save a copy** writes it to "Week 1.json", which **Open…** reads on any computer.

## What must always hold

- All pieces share one scale. A container's card is a real one at that scale, to a tenth of a millimetre, two short ones fit under a long one, and each lid covers its hold.
- Every container prints exactly once, and no piece overlaps another or crosses a margin.
- The answers match the printed cargo, and count the containers that are moved just to open a lid.
- No container is aboard before its loading port. Each is landed at its port, left ashore or shut out, exactly once.
- The ship leaves every port properly stacked, and every listed lift can be done by hand in that order.
- A short container is never a high cube. Making a long one a high cube changes no lift and no count in the answers.
- From their plan and card alone, students can tell the order of the calls, and which call loads each container.
- A saved lesson keeps its edition code, its card and its answers.

## The rules

### The ship and her ports

A ship has up to four bays, each with one lid or two. She is loaded at her home port, and then calls at up to six others. Each call has a mark, such as a disc or a square, which is printed on its cargo.

Where a call is spelt the same as another call or the home port, its mark is added in words wherever it isn't drawn beside the name: "Bergen (square)". The home port keeps its plain name. Capitals count as spelling, but what doesn't show in print is ignored: spaces at the ends, doubled spaces, invisible characters and how an accent was typed. A call that you yourself name "Bergen (square)" gets its own mark too, if another call is already shown by that name.

A name in Hebrew, Arabic or another right-to-left script reads in its own direction, on every screen and printout. The marks, arrows, numbers and words around it keep their usual order.

### Loading her

Choose where you're loading, press a + to load a container, and press or drag one to change it. A lesson has 300 containers at most. A long container may stand on two short ones, but a short one never stands on a long one. Weights are printed and added up, but don't limit the stacking.

A long container can be a *high cube*, 2,896 mm tall where the others are 2,591 mm. The choice is offered at every loading port, for the next container and for a selected one, even if that's buried or shut out. A high cube takes one tier, and is placed, moved, swapped and shifted like any long one. Its tile says "HC", the pictures show it taller, and the lists call it "long, HC".

*Later cargo* is loaded at any call but the last, for a port after it. A later container keeps its stack, its end and its turn in that stack, but no tier. The plan offers a + wherever the ship has room as she sails, and a container that's placed or moved takes the last turn in that stack. Only a port's own cargo stops one of its containers being moved or taken off.

A later container that has no place when its turn comes is *shut out*, and is shown under the plan. That can happen as soon as it's placed, and the page then says so. Opening its lid may let a shifted container in first, or moving it may let in one that was shut out, which then takes its place.

A change to earlier cargo, tiers or lids is never refused for later cargo's sake, and what it shuts out stays in the lesson. Later cargo goes with its row, its bay or its loading port, or when no port is left after that. An order of ports that leaves a container bound for no later port is refused, and the container is named. A notice names up to 20, and counts the rest.

### At each port

The loading plan gives the students these rules. It has those about new cargo, which is that port's share of the later cargo, only if the lesson has some.

1. A lid comes off if its hold has cargo for this port, or is to get new cargo here. No lid comes off just to make room.
2. The port's containers are landed. Any other that stands over one of them, or on such a lid, is *shifted* to the quay.
3. A shifted container goes back in its own stack, as low as it will go.
4. If a long one would no longer sit level there, it goes on the first level deck stack that has room, or else in the first such stack of a hold opened at this port, before its lid goes back. Stacks are tried by bay and then by row, and the lowest number goes first.
5. New cargo then goes in its stacks, in turn, as low as it will go. The holds are listed before the deck, each by bay and then by row. One whose stack is full or uneven, or that's short and would stand on a long, is shut out. The rest are still tried.
6. A shifted long container that found no place then tries again: its own stack, then the deck, then an opened hold. If there's still no place, it stays ashore.
7. Each lift of a shifted container is one extra lift, so off and back on is two. Lids and the loading of new cargo aren't counted.

The sentence that gives the voyage's cost, in The Cargo and on the answer sheet, names every container that stays ashore or is shut out.

### Printing

Print at 100% on card no thicker than 0.25 mm, and measure the 50 mm bar on the first sheet. Any ship fits A4 at 1:150. A piece that's too large for the paper is named, and no card is printed until the scale or the paper changes. Larger paper is suggested only if some paper on offer takes every piece at that scale.

A high cube's card says "HC" on its top and both sides. Once a lesson has one, even on deck, every hold is printed and drawn deep enough for a full load of them, since a shift or a student may put one in any hold. The deeper holds have half a millimetre to spare for each tier, where others have one. A hold that fitted the paper at 1:100 or 1:125 may then need larger paper or a smaller scale.

A later container's base names its loading port, in words alone, since a drawn mark says where to land. With later cargo, the loading plan's tally has a blank "Shut out" column, whether or not any container is.

All three printouts bear an edition code, by which answers can be matched to card. It follows the bays, the ports of call and the cargo, including a later container's turn in its stack. It leaves out the title, the word to the students, the home port's name, and the order in which containers were placed or a file lists them. It's a checksum, so about one pair of designs in 17 million shares a code.

The scale and the paper stay with the browser, and are in neither a saved lesson nor its edition code. To reprint one sheet on another computer, set both from that sheet's heading.

### Keeping your work

The page asks before it replaces any lesson but a sample, and before it's left with work that the browser couldn't store.

Undo takes each visit to a field as one step. Wherever the cursor is, Ctrl+Z gives the same lesson as the Undo button, and Ctrl+Shift+Z as Redo. Neither does anything behind an open question. Undo can't bring back a replaced lesson once you leave the page, change the lesson in another tab, or make 200 more changes.

Undo has two known limits. The Undo in the browser's right-click menu is the browser's own, and not the page's. Ctrl+Shift+Z may not work on an Arabic keyboard, though the Redo button does.

A file opens with all that it says, or else it's refused and your lesson stays. The notice names a field that the page doesn't know, at any depth, and any containers that are bound for no later port. A file is also refused if its cargo couldn't be stacked, or if it has a short high cube.

A lesson that's stored in the browser is read even if it has an unknown field. If it can't be read at all, the page shows a sample, and a notice offers the stored text for download, exactly as it was. The notice stays through changes, reloads and downloads, until you discard the text and confirm that. Each such text has a notice of its own.

## What's proved

The proofs cover how the page works out the voyage, its lifts, the flat shape of each piece (its net) and the layout of the sheets. In the code, those are `sail`, `lifts`, `Piece.net` and `pack`. That the screens and printouts use the right lesson, and show those results truly, is only tested. Nor is it proved that the page never stops with an error.

- **One scale.** A container, whether a high cube or not, is a real one at the chosen scale, to a tenth of a millimetre. Two short ones are as long as a long one, or up to a millimetre less. A hold has one to five millimetres to spare each way, when it's full of the lesson's tallest containers. Its lid is one to two millimetres longer and wider than the hold. Each piece's net has panels of just those sizes.
- **Each piece prints exactly once:** every container, with its number, port, weight and height, even one that's shut out, and every hold and its lid. No other does.
- **No piece overlaps another or crosses the 10 mm margin.** Nor do a piece's own panels and tabs overlap. Any ship fits any of the papers at 1:150 and 1:200. At the other scales, printing is refused only for a piece that doesn't fit under the heading either way round, with a millimetre to spare.
- **The answers match the cargo.** The voyage starts with the home port's containers, and each port gets what the last one left. At a port, a lid comes off just when its hold has cargo for that port, or is to get new cargo there. A container comes off just when it's for that port, stands over one that is, or is on such a lid. Each comes off once, for a true reason, and never from under another.
- **No container is lost or changed.** Over the voyage, each is landed at its own port, left ashore at an earlier one or shut out, exactly once, with its number, port, weight, length and height. None is aboard before its loading port, or carried past its own.
- **Shifted containers go back by the rules above.** Each returns to its own stack, at the same end and in the same order, unless it's long and has no level place there. Those take the first level stacks that have room, on deck and then in the holds opened at that port, lowest number first. That holds before the new cargo goes in, and again for the second try. None stays ashore while the deck or one of those holds has a level place for it.
- **New cargo goes in by its rules.** Each port tries each of its own containers once, in the planned stack and at the planned end. One is shut out only if it has no proper place when it's tried, and the reason is true. Nothing is put under a container that's already aboard, and she leaves every port properly stacked. That a port tries its containers in the loading plan's order is only tested.
- **Every extra lift is counted and listed:** two for each container that's in the way, less one for each that stays ashore. A port's list of lifts has every container and lid that comes off or goes back, and no others. It fills the holds and then the deck, from the bottom up. No lid comes off twice at one port. A lid moves only when it's clear, a hold is worked only while its lid is off, and the deck only while the lid is on. That the list loads just the new containers that found a place, and that the answers name the rest as shut out, is only tested.

## What's checked as it runs

**Every lesson can be stacked and sailed.** These rules are checked on every change, and whenever a lesson is read. A change or a file that breaks one is refused, and it's proved that nothing gets round the check.

- The home cargo is bound for ports on the route, and is properly stacked: inside the ship, with no shared place or number, nothing unsupported, and no short container on a long one.
- Each later container has a row of the ship, a number of its own and a later port.
- There are at most 300 containers in all.

That an accepted change is the one the instructor asked for is only tested.

That a short container is never a high cube is checked whenever a container is made or read.

## What's only tested

- **The first lesson above** is run by a page test, which reads back its figures.
- **The card as it's drawn** is measured in Chromium: each kind of piece and the 50 mm bar at every scale, and margins and overlaps at every scale on every paper. Sheets with the same heading have the same pieces. Each container's lettering is read back, and so are the lines to cut and fold.
- **The printout** is checked by test/print.mjs. That prints the largest lesson, of 300 containers, to PDF at 1:150 on each size of paper, and on A4 with 108 high cubes. In the PDF it checks the pages, the bar, the margins and the number of outlines.
- **The advice on paper** is followed for a hold of every shape, with high cubes and without.
- **The nets** are folded in space, and make their solids, with a tab for each seam. Every tab tapers at both ends.
- **The loading plan's rules** are compared word for word, beside the answers to a lesson that needs them all. Page tests read back the plans, tallies and answers.
- **What the ship and the quay hold between lifts** is checked by replaying random voyages, with later cargo and without. They also agree with a separate model of a student with piles of card, and so does the answer sheet for home cargo.
- **High cubes** give random voyages the same lifts and counts as ordinary ones. Their "HC" is read back from the card, the tiles and the lists, and measured clear of the other lettering at every scale. In the pictures, their height and what rests on them are measured aboard, on the quay and as the crane takes hold. The holds' depth is measured in all four pictures of the ship.
- **Changes to later cargo** are tested, and so is what becomes of it as the ship, the route or earlier cargo changes.
- **The names of ports** are tried in random routes of names that could be mistaken for each other, and no two calls read alike. Every chapter is searched for a repeated name that has no mark. test/direction.mjs measures the order of the letters with right-to-left names, in every chapter, and the route and the answers' first heading with the print styles too.
- **The edition code** changes with each part of a bay, a container or a port of call. Neither it nor the tallies depend on the order in which a file lists the containers. That order can only break a tie on the answer sheet: which of two lifts is listed first, or which of two blocked containers is named.
- **Old printouts** are pinned. Those are the answers to 60 random voyages, word for word, and the edition code, card and answers for older files of Under the Hatch and New over Old.
- **Opening a file** is tried with every field in every kind of object, and random lessons are saved and opened again.
- **Your work is kept** when test/crash.mjs kills the browser. Page tests cover Undo in each kind of field, by button and by key, and its keys with the focus on each control. They also cover replacing a lesson, each limit on bringing it back, full storage and a second tab. Unread texts are downloaded and discarded in random sessions of two tabs, and test/unread.mjs discards one with Chromium's storage really full.
- **The keyboard and dragging** are tested too. Each list can be looked through by its arrow keys, test/focus.mjs sees that controls show the focus, and the plan keeps still during a drag at three widths.

## The code

    stet prove --thorough
    stet test --thorough --scripts   # needs Node 22.15 and Chromium
    stet release                     # writes the site to site/dist

In site/src, rules/ has the ship and the voyage, and card/ has the sizes, nets and packing. Neither has vars or views. The files named `*_rules.stet` define what the claims say, and are never run. They and the model in rules/tabletop.tests are kept apart from the code that they check, however alike they look. state/ has what the page remembers, figures/ and print/ draw, and chapters/ has the screens.

- A `Stow` saves its home cargo and its later cargo apart. To change, list or print a container of either kind, use its `Consignment`. The top of rules/booking.stet follows a later container through the voyage.
- rules/naming.stet has the two ways to name a port, and says when to use each.
- rules/lesson_file.stet reads a file. A field that's added to a saved lesson has to be listed there too.
- Tests get their ships and lessons from rules/helpers.tests, and open them in the page by page_helpers.tests. The scripts in test/ share chromium.mjs.

The page uses Stet's look, tabs, menus, dialog, toasts, shortcuts, uploads, icons, undo, sortable, zoomable and data_table. It leaves two parts that might have fitted. The printed tables are plain ones, since paper needs every row and blank cells to write in, and has no use for data_table's sort buttons or scrolling. The few hover texts are `title`s, since widgets/tooltips also opens on the keyboard's focus, where it would cover the next containers on the plan.
