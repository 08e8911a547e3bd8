# Reviews

## 2027-01-08, of dd4fc02

One bug was found, in Table. No script, flag, comparison, merge or rename was wrong.

### What was tried

All of it was on the built page, in Chromium.

- 255 random diagrams with no conflict, of up to 12 states and 6 events, against a separate model:
  the CSV's replay and coverage, redundancy, wrong turns, the counts of flags and look-alikes, and
  the length of a telling sequence. Each had an event renamed, and 90 had a merge and its Undo.
- About 10,000 random clicks, drags and keys, with reloads and saving to a file and opening it.
- Two tabs, a killed browser, full and blocked storage, a save and a file cut short, and labels that
  look like formulas or markup.
- Seven diagrams at Thorough's limit, where no edit took over 8 seconds, and 60 states with 1,200 arrows.

### Bug

**1. Table cuts off states' names, so that different states' rows look the same.**

- Input: Online order, in a window of 1400 by 900. Rename Awaiting payment to `PAYMENT_PENDING`,
  Payment failed to `PAYMENT_FAILED`, and Paid to `PAYMENT_RECEIVED`. Choose Table.
- Right answer: each row can be told by its name, as on the drawing, where README.md promises a name of
  up to 80 characters in full. The name is all that says which state a click on a cell will change, and
  names like these are usual in a feature's code.
- What it did: all three rows read "PAYMENT_…", and hovering shows nothing more. The first two are
  then the same in every cell. Plain words do it too: `Authenticating` and `Authenticated` both read
  "Authenticat…". Names made of short words are shown in full.

### For the owner to decide

Each of these was seen, and could hurt a user, but README.md allows it or an owner might want it.

1. **The CSV changes some labels.** The events `+1`, `--force`, `007` and `TRUE` and the response `-1`
   are written with a `'` in front, to keep a spreadsheet from reinterpreting them. A tester or a
   program that takes the cell as written sends `'--force`. The checklist has no such mark.
2. **Edit can bring back a deleted event's ignore marks, which hides flags.** In Online order, delete
   the "ship" arrow, and Edit "add item" to "ship". It's flagged only in Paid, and six states ignore it
   unasked. README.md says both that such a word "is flagged afresh" and that marks outlive their
   arrows. Rename event drops those marks.
3. **A merge can clear a flag that nobody decided.** In Online order, flag "pay" in Cancelled, and merge
   it into Refunded. Problems goes from 4 to 3, and the page says only "Merged into Refunded."
4. **"No response." with a full stop isn't silence.** Look-alikes calls two states different on the
   evidence of "No response." against "no response", which a tester couldn't tell apart.
5. **Holding an arrow key can use up Undo.** Undo keeps 200 steps, and each repeat of the key is one.
   Delete Paid and move Basket left 200 times, and Paid can't be brought back.
6. **Undoing a replacement can show blank paper.** In a new diagram, pan two screens to the right and
   add a state. Choose an example, Replace, and Undo. The work is back but out of view, until Fit to window.
7. **Moving a box in another tab closes a half-typed form** and clears Undo, with no message.
8. **The warning about a save that can't be read goes at the first edit,** even a nudge of a box. The
   old text is kept, but the page offers no way to get it.

Two small things: Backspace deletes the selected state even while the File menu is open, and after a
double-click on an empty cell of Table, Escape doesn't close its menu.
