# Cut and Fold Container Ship

A page for designing card models of a small container ship, so that stowage students can unload a voyage by hand. It has five chapters.

1. **The Ship.** Shape up to four bays, give each one lid or two, and name up to six ports.
2. **The Cargo.** Press a + to load a container, and press or drag one to change it. The traps are listed as you go.
3. **The Voyage.** Step through every lift of the crane, or let it play.
4. **The Model.** Print the holds, lids and containers on card, and see how each one folds.
5. **The Papers.** Print the students' loading plan and, separately, the answer sheet.

The lesson is kept in the browser. **Lessons** has samples, **Save a copy** writes a file, and Ctrl+Z undoes. Print at 100%, and measure the 50 mm bar on the first sheet. All three printouts bear an edition code, by which answers can be matched to card.

    stet run --watch                 # serves it at http://127.0.0.1:8080
    stet prove --thorough
    stet test --thorough --scripts   # needs Node 22.15 and Chromium
    stet release                     # writes the site to site/dist

It's written in Stet, whose pages are experimental. It has been tried only in Chromium, and printed only to PDF. Nobody has yet built it in real card, so the clearances, of a millimetre or two, are a judgement.

## Where the brief was open

These rules are printed on the loading plan, apart from the first.

- A long container may stand on two short ones, but a short one never stands on a long one.
- Each lift of another port's container is one extra lift, so off and back on is two. Lids aren't counted.
- A shifted container goes back in its own stack, as low as it will go.
- If a long one would no longer sit level there, it goes on the first level deck stack that has room. If there's none, it stays ashore, and the instructor is warned.

All cargo is loaded at the start. Weights are printed and added up, but don't limit the stacking. A piece that's too large for the paper is named, and no card is printed until the scale or the paper changes.

## What's proved

These are about the values that the page draws from. The drawing itself is only tested.

- **One scale.** Two short containers are as long as a long one, or up to a millimetre less. A hold is larger than a full load, and its lid is larger than it by at most two millimetres.
- **Each container prints exactly once,** with its number, port and weight, and no other does. Each printed hold has a lid. That every hold is printed is only tested.
- **No piece overlaps another or crosses the 10 mm margin.** Each gets a rectangle the size of its net, and the rectangles of its panels and tabs are inside that and apart. Any ship fits any of the papers at 1:150 and 1:200.
- **The answers match the cargo.** The voyage starts with the lesson's containers, and each port gets what the last one left. At a port, just those come off that are due, over one that's due, or on the lid above one. Each comes off once, for a true reason, and never from under another. None is carried past its port.
- **Every extra lift is counted and listed:** two for each container that's in the way, less one for each that stays ashore. What sails on is still properly stacked. Where a shifted container goes, and whether it stays ashore, is only tested.

It's checked on every change, and whenever a lesson is read, that the cargo is properly stacked and bound for ports on the route. It's proved that no code makes a lesson that would fail that check.

## What's only tested

- Random voyages agree with a separate model of a student with piles of card. That covers where containers go back and how many lids come off. Replaying them shows that lids come off and go on at the right times.
- Nets, folded in space, make their solids, with a tab for each seam.
- Page tests read back the plans, tallies and answers, and measure the printed pieces in millimetres.
- test/print.mjs prints the largest ship, of 192 containers, to PDF on each size of paper.

## The code

In site/src, rules/ has the ship and the voyage, and card/ has the sizes, nets and packing. Neither has vars or views. state/ has what the page remembers, figures/ and print/ draw, and chapters/ has the screens.

The page uses Stet's look, tabs, menus, dialog, toasts, shortcuts, uploads, icons, undo, sortable, zoomable and data_table. It leaves two parts that might have fitted. The printed tables are plain ones, since paper needs every row and blank cells to write in, and has no use for data_table's sort buttons or scrolling. The few hover texts are `title`s, since widgets/tooltips also opens on the keyboard's focus, where it would cover the next containers on the plan.
