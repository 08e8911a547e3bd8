# Reviews

## 2027-01-08, of dd4fc02

One bug was found, in Table. No script, flag, comparison, merge or rename was wrong.

### What was tried

All of it was on the built page, in Chromium.

- 255 random diagrams with no conflict, of up to 12 states and 6 events, against a separate model:
  the CSV's replay and coverage, redundancy, wrong turns, the counts of flags and look-alikes, and
  the length of a telling sequence. Each had an event renamed, and 90 had a merge and its Undo.
- About 10,000 random clicks, drags and keys, with reloads and saving to a file and opening it.
- Two tabs, a killed browser, full and blocked storage, a save and a file cut short, and labels that
  look like formulas or markup.
- Seven diagrams at Thorough's limit, where no edit took over 8 seconds, and 60 states with 1,200 arrows.

### Bug

**1. Table cuts off states' names, so that different states' rows look the same.**

- Input: Online order, in a window of 1400 by 900. Rename Awaiting payment to `PAYMENT_PENDING`,
  Payment failed to `PAYMENT_FAILED`, and Paid to `PAYMENT_RECEIVED`. Choose Table.
- Right answer: each row can be told by its name, as on the drawing, where README.md promises a name of
  up to 80 characters in full. The name is all that says which state a click on a cell will change, and
  names like these are usual in a feature's code.
- What it did: all three rows read "PAYMENT_…", and hovering shows nothing more. The first two are
  then the same in every cell. Plain words do it too: `Authenticating` and `Authenticated` both read
  "Authenticat…". Names made of short words are shown in full.

### For the owner to decide

Each of these was seen, and could hurt a user, but README.md allows it or an owner might want it.

1. **The CSV changes some labels.** The events `+1`, `--force`, `007` and `TRUE` and the response `-1`
   are written with a `'` in front, to keep a spreadsheet from reinterpreting them. A tester or a
   program that takes the cell as written sends `'--force`. The checklist has no such mark.
2. **Edit can bring back a deleted event's ignore marks, which hides flags.** In Online order, delete
   the "ship" arrow, and Edit "add item" to "ship". It's flagged only in Paid, and six states ignore it
   unasked. README.md says both that such a word "is flagged afresh" and that marks outlive their
   arrows. Rename event drops those marks.
3. **A merge can clear a flag that nobody decided.** In Online order, flag "pay" in Cancelled, and merge
   it into Refunded. Problems goes from 4 to 3, and the page says only "Merged into Refunded."
4. **"No response." with a full stop isn't silence.** Look-alikes calls two states different on the
   evidence of "No response." against "no response", which a tester couldn't tell apart.
5. **Holding an arrow key can use up Undo.** Undo keeps 200 steps, and each repeat of the key is one.
   Delete Paid and move Basket left 200 times, and Paid can't be brought back.
6. **Undoing a replacement can show blank paper.** In a new diagram, pan two screens to the right and
   add a state. Choose an example, Replace, and Undo. The work is back but out of view, until Fit to window.
7. **Moving a box in another tab closes a half-typed form** and clears Undo, with no message.
8. **The warning about a save that can't be read goes at the first edit,** even a nudge of a box. The
   old text is kept, but the page offers no way to get it.

Two small things: Backspace deletes the selected state even while the File menu is open, and after a
double-click on an empty cell of Table, Escape doesn't close its menu.

## 2027-01-08, second review, of ab19631

Three bugs were found, all in what the page shows or how it takes a click. No script's steps, flag or
comparison was wrong. The code hasn't changed since the first review, so its bug is still open too.

### What was tried

All of it was on the built page, in Chromium, and where the first review didn't look.

- 150 random diagrams with conflicts, of up to 7 states, against a separate model: whether the scripts
  are held up, the counts of covered arrows, problems and look-alikes, and 900 comparisons with their evidence.
- Whether step numbers hide arrowheads: each script of the three examples, about 1,400 moves of one box,
  and 200 random diagrams.
- Scrolling through 593 Thorough scripts and a script of 200 steps, and Table sorted and scrolled.
- Double-clicks on buttons, interrupted drags, shortcuts inside forms and dialogs, phone sizes and touch.
- Hebrew and Arabic names, and files with a byte order mark, other encodings or slips made by hand.
- Long English, Russian and Japanese labels, with up to 100 states or 600 arrows. Nothing took 3 seconds.

### Bugs

**1. A step's number can hide an arrowhead.**

- Input: Online order, at Medium, with script 1 open. Click Paid, and press Left 7 times and Down 6 times.
- Right answer: the head of "ship" can be seen, since it's what shows which way the arrow goes. README.md
  says that "no tag or note touches an arrowhead".
- What it did: the tag "3" covers nine tenths of the head, so the highlighted arrow between Paid and
  Shipped has no direction. No label was placed by hand. At Long, a tag hid over 70% of some head in 9 of
  200 random diagrams of up to 7 states, and in several it hid all of it.

**2. A double-click on a box or label at the bottom of the drawing doesn't edit it, and can change the diagram.**

- Input: Online order, in a window of 1366 by 650. Click Zoom in once. Refunded is in full view, at the
  bottom. Double-click its name.
- Right answer: Rename state opens, and nothing else changes. README.md says that boxes and labels can be
  "double-clicked to edit".
- What it did: the selection's buttons appeared over the box, and no form opened. Usually that's all. But
  at the very middle of the box, (470.9, 618), it pressed **Start here**: Refunded became the start, the
  5 scripts became 0, and that was saved. With the paper panned 108 pixels right, a double-click at
  (578.7, 618) **deleted Refunded and its two arrows**, with no message. Those two are rare: they were seen
  only within a pixel of a button's left edge, with the pointer between whole pixels.

**3. With Hebrew or Arabic names, a script's heading points from its end to its start.**

- Input: a new diagram with the start `סל` (basket), and one arrow from it to `שולם` (paid).
- Right answer: the heading's arrow points from the start to the end, as in "Basket → Paid".
- What it did: on the screen, `שולם` is at the left, `סל` is at the right, and the "→" between them points
  at `סל`. In Problems, a conflict's "response → state" is backward in the same way. The steps are right.

### For the owner to decide

Each of these was seen, and could hurt a user, but README.md allows it or an owner might want it.

1. **An export doesn't say what it leaves out.** In Sign-in lockout, resolve the conflict. The page says
   "8 of 9 arrows covered", but neither the checklist nor the CSV mentions it, or Suspended.
2. **Look-alikes gives a flagged event as evidence, unmarked.** With the one arrow Open, pay, receipt, Paid,
   the two are "Different", since Paid gives "no response" to pay. Problems says that nobody has decided that.
3. **Events that differ only in capitals can't be drawn.** Where a state has an arrow for the key `a`, a new
   one for `A` is saved as `a` without a word, and the conflict holds up the scripts. A file's `Masse`
   likewise becomes `Maße`, if it has both.
4. **Deleting the start picks another, with no message.** Delete Basket, and every script starts in
   Awaiting payment, with "10 of 10 arrows covered".
5. **A merge unbends the arrows that it redirects.** Drag the label "cancel" of Payment failed, and merge
   into Refunded. Its place is lost, though README.md says that such labels "stay where they were put".
6. **A misspelled field in a file is dropped without a word.** With `"ignore"` for `"ignored"`, Online order
   opens with 52 problems in place of 3.

Three small things: on a phone of 390 pixels or less, the zoom buttons cover part of Add arrow. Fit to
window leaves both ends of a row of 41 states out of view. And after adding a state by the S key, the box
that had the focus is selected, and not the new one.
