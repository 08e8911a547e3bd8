# State Machine Test Planner

This web page is for a tester who has a feature to test and no list of cases. You draw the feature's
states as boxes, and join them with arrows that each have an event and a response. The page points out
missing and conflicting events, and offers to merge states that respond alike. It then writes numbered
test scripts that travel every arrow that can be reached from the start.

The page has no server, and keeps one diagram in the browser. It's written in Stet, whose pages are
experimental, and it has only been tried in Chromium.

    stet run --watch    # serves the page, and needs Node 22.15 or later
    stet test           # the page tests need Chromium
    stet prove
    stet release        # writes the site to site/dist

## From a new diagram to an exported script

Run `stet run --watch`, and open the address that it prints.

1. Choose **File**, then **New diagram**. Type `Refunds` as the title, at the top of the page.
2. Click **Add state**, name it `Open`, and save. The first state is the start.
3. Click **Add arrow**. It leads from Open to a new state. Give it the event `pay` and the response
   `receipt`, name the new state `Paid`, and save.
4. Click **Add arrow** again, which now leads from Paid. Give it the event `refund` and the response
   `money back`, name the new state `Refunded`, and save.
5. Open **Problems**. It *flags* four events, each in a state that has no arrow for it. Paying twice
   should do nothing, so click **Ignore** beside `pay` in Paid. That gives Paid an *ignore mark*.
6. Open **Scripts**, choose **Export**, then **Download Markdown**. You get Refunds.md:

```markdown
# Test scripts for Refunds

## Script 1: Open → Refunded

Start in Open.

1. [ ] Send “pay”. Expect “receipt”, and to be in Paid.
2. [ ] Send “refund”. Expect “money back”, and to be in Refunded.
```

Switch on **Thorough**, and the script also sends `pay` in Paid, to see that nothing happens.

You can also double-click the paper to add a state, and drag a selected state's knob to add an arrow.
Tab selects each box and label and brings it into view, the arrow keys move it, Enter edits it, and `?`
lists the other keys. **Table** shows the diagram as states against events, and **Look-alikes** compares
states. **File** has three examples, and saves a diagram as JSON for **Open** to read.

## The rules

SPEC.md is the brief. These rules settle what it leaves open.

### Names and responses

- Capitals, extra spaces and invisible characters don't make a different state name or event. The same
  goes for responses, except that their capitals count. A no-break space is a space.
- No name, event or response may be blank, or have only spaces and invisible characters.
- An event is spelled the same on all of its arrows, so Edit can only respell one that has a single
  arrow. The states that ignore it go on ignoring it.
- An event with no arrow gets no response, and the state stays as it is.
- An arrow is *silent* if its response is "no response", whatever its capitals, even in an older save or
  file. No other words make it so. Comparisons and merges take its response for that of a missing arrow.
  In all else it's an ordinary arrow, which leads to its next state and is covered by the scripts.

### Problems and ignore marks

- Problems lists flagged events, states that can't be reached, and conflicts. A state has a conflict if
  it has several arrows for one event, even identical ones.
- Ignoring an event only clears its flag, and has Thorough scripts send it.
- Drawing an arrow for an ignored event clears that state's mark, so deleting it flags the event again.
- A mark outlives its event's last arrow, so that redrawing an arrow loses no decisions. Drawing or
  editing an arrow to have a deleted event's name brings back that event's marks. Any other new event
  is flagged wherever it has no arrow.

### Renaming an event

- Edit changes one arrow. **Rename event** changes the name on all of an event's arrows, reachable or
  not, and in its marks. It's beside Edit, and at the head of each event's column in Table.
- The problems, the look-alikes, the scripts and Table's columns change only in that name, and a replay
  keeps its place. A rename is one step of Undo, unless the name is just as it was.
- The new name may differ from the old in capitals alone. It's refused if it's blank, or if another
  event that's on an arrow has it, so a rename never joins two events. A rename that's refused or
  cancelled changes nothing.
- A rename to a deleted event's name drops that event's marks, since they would hide the renamed event's
  flags. The old name is free afterward, and has no marks.

### Look-alikes and merging

- Only responses tell states apart, so any two states with no arrows out are alike. The evidence that
  two differ may include a flagged event.
- If a conflict hides part of what two states do, and nothing else separates them, the page says
  "Can't tell yet".
- A merge keeps the state that you choose, and redirects the arrows into the others to it. It unbends
  the arrows that it redirects.
- **A merge never turns a flagged event into an ignored one.** An event that was flagged in any of the
  merged states is flagged in the kept one, unless that has an arrow for it. The kept state gains no
  mark, and loses no other. If the merge takes away an event's last arrow, the event isn't flagged, and
  the kept state's mark for it stays.

### Scripts

- **A conflict that can be reached holds up all the scripts,** Thorough or not, and whatever the
  diagram's size. No script could both cover its arrows and be sure to replay as written.
- Ordinary scripts only send events that have arrows. They're at most 3, 8 or 200 steps long, as you
  choose, unless an arrow is farther from the start than that.
- No script is redundant, but there may be more scripts or steps than the fewest possible.
- You can export the scripts as a checklist or as CSV. An export doesn't list what can't be reached. The
  CSV puts a `'` before a label that a spreadsheet might change or run, such as `007` or `--force`.

### Thorough scripts

- The switch is off at first, and is remembered.
- These scripts also send each event that a reachable state ignores, and expect "no response". They
  never send a flagged event. A mark for an event that's on no arrow isn't sent or counted.
- **They catch every wrong turn that any script could.** In a *wrong turn*, one reachable arrow or ignored
  event gives the right response, but always leads to one wrong state, among those that can be reached.
  From there the feature follows the diagram. A script catches it if some step's response would differ.
- The page lists the other wrong turns by their right state and wrong state. Either the two are
  look-alikes, or it would take a flagged event.
- **Nothing is promised about several faults at once, or about states that the diagram lacks.**
- A script is longer than you chose only if it alone sends or catches something that no shorter one could.
- **The limit is 30 reachable states and 20 events,** counting the events of unreachable arrows too.
  Beyond either, the page says so and shows the ordinary scripts.

### The drawing

- **A label that the page places overlaps no box and no other label.** Up to 20 states and 60 arrows, it
  also sits on its own arrow, as near its states as there's room, and its step numbers cover no
  arrowhead and no words. In a larger diagram it may be far out. Spreading crowded boxes out brings
  their labels closer.
- During a drag, only the labels on the dragged box's arrows and those in the way are moved. The rest
  settle at the drop, and until then their numbers may cover something.
- Boxes, and labels placed by hand, stay where they were put, even if they or their numbers cover
  something. Such a label goes along when one of its states is moved, and is unbent if a merge or Edit
  gives its arrow another state.
- A label has the numbers of the first three steps that take its arrow, and opening another script moves
  nothing. A box has the numbers of the steps that it ignores, where three or more in a row read "2–5".
  Either list ends in "…" if it's cut short. The replay names an ignored step and its event beside the box.
- Nothing on a box hides an arrowhead, not even its tags, its knob or the start's marker.
- A double-click on a box or a label opens its form, and changes nothing. The selection's buttons are at
  the foot of the drawing, or higher up if that's where you clicked.
- If saving an arrow or renaming an event pushes a label off the canvas, the view is refitted, unless
  you've panned or zoomed.
- A text of up to 80 characters is shown in full, on lines of up to 26. A longer one shows its first 40
  and last 39, and all of it on hover. A letter with its accents, or an emoji, is one character. Table
  shows every state's name in full, and three lines of an event's, with the rest on hover.
- A "→" points from the first label to the second, even in Hebrew or Arabic. The checklist is plain
  text, so a viewer may turn its headings round.

### Editing and saving

- Deleting the start passes it to the oldest state.
- Undo keeps 200 steps.
- Each edit is saved at once, and outlasts a crash. The browser asks before you leave a title or a form
  that's half typed, or edits that it had no room to save.
- Another tab's edit closes an open form, and what was typed in it is lost. If a tab has missed
  another's save, it drops its next edit, says so, and shows the newer diagram.
- A save that can't be read is reported and kept, but can't be downloaded.
- A file's unknown fields are dropped.
- An earlier version's save is read until the first edit, and is never changed. Invisible labels and
  names that look the same, in an old save or file, become "(blank)" and "Name (another)".

## What is proved

These hold for every diagram. The files are in site/src/rules, apart from drawing/scene.stet.

| Rule | File |
|-|-|
| Together the scripts cover every arrow that can be reached. Each replays exactly as written: every event has just one arrow to follow, and gets the response that's listed. They're withheld only for a conflict that can be reached. | planner.stet |
| Thorough scripts replay and cover those arrows too, and send each reachable ignored event, and no flagged one. They're withheld only for such a conflict, or beyond their limit. | thorough.stet, moves.stet |
| Every wrong turn is counted once, as caught or as missed. A caught one would change a response in one of the scripts. A missed one couldn't be caught by any script that sends no flagged event. | thorough.stet |
| Each step is numbered, and has its event, its response and the names of its two states. It's shown as ignored exactly when it has no arrow. | sheet.stet |
| Two states are called different only with a sequence of events that meets no conflict, and whose last event gets different responses from them, if only in capitals or punctuation. They're called alike exactly when every sequence gets the same responses and meets no conflict. "Can't tell yet" is only said of a diagram that has a conflict. | compare.stet |
| Any two alike states are offered for merging in the same group. A group has only alike states, once each, and such a group's merge always goes through. | findings.stet, merge.stet |
| A merge changes the responses to no sequence of events, from any state. The remaining states keep their names, places and order. No arrow is added, and just the redirected ones are unbent. Flags and marks follow the rule for merging above. | merge.stet |
| In every state, each event is handled, ignored or flagged, and one that's handled or ignored isn't flagged. A conflict is listed exactly when a state has several arrows for one event, and a state as unreachable exactly when no route leads to it. | findings.stet |
| However a diagram was edited or loaded, each arrow has a state at each end, and there's a start if there's a state. States' names differ, nothing is blank, and each event or response has one spelling. | diagram.stet |
| An edit to a state changes nothing else, except that the first state becomes the start, and a removed one takes its arrows and passes the start on. An edit to an arrow changes no other arrow. Saving one clears its state's mark for the event, and its bend if an end moved. | diagram.stet |
| Adding or renaming a state, saving an arrow or renaming an event is refused exactly when a label is blank, the name is taken, or the state or event is missing. A refusal changes nothing. | diagram.stet |
| A rename changes only the event's name and the marks for its old and new names. The same events are flagged, ignored or in conflict, the same states are unreachable or alike, and every sequence gets the responses that it did. | diagram.stet, renaming.stet |
| Except during a drag, a label that the page places, with the room for its step numbers, keeps clear of every box and of every other label and its room. The replay's note keeps clear of the end of every arrow. | scene.stet |

The proofs say that an answer is right, and not that one always comes or that the page shows it. They
trust labels.stet to tidy labels and to say which are blank or the same. They also trust the drawing's
measure of "clear", which for a label is 12 pixels, or 18 from a box. No rule relies on the code checking
its own answer as it runs.

## What is only tested

- Tests read back what the page shows and does, including the example above, which edit each control
  makes, and that the page doesn't hang or stop. Colors were checked by eye, and a crash by hand.
- Tests check which labels count as the same. Characters that merely resemble each other, such as
  straight and curly quotes, count as different.
- Diagrams from generated editing sessions are read back from files and saves, as are those with earlier
  versions' labels. The sessions also check that a rename leaves the very same scripts, evidence and order.
- Whole exports are replayed on their diagrams, and checked for coverage. No spreadsheet or Markdown
  viewer has read them.
- Slow models check that scripts keep to their length and that none is redundant, on up to 7 states.
  Thorough's total length is checked on one diagram. The grouping of missed wrong turns, and the reason
  for each, is checked on a few.
- It's only tested that the evidence that two states differ is the shortest, and that it's found
  despite a conflict elsewhere.
- Generated diagrams of 20 states and 60 arrows check that every arrow has a label on it, that a label
  strays only for lack of room, and that what was placed by hand stays put. It's only tested that step
  numbers stay in their room, and arrowheads within 18 pixels of their boxes. So it's only tested that no
  note, and no tag on a box or on a label that the page placed, touches an arrowhead.
- Text is measured inside its outline with one set of fonts. Its width is a generous guess, so a much
  wider font could stick out.

## How fast it is

These were timed by hand, on the built page. It waits while it works, and analyzes the diagram again
after each edit to the states or the arrows, so a far larger diagram will be slow.

| Job | Seconds |
|-|-|
| Opening a ring of 200 states and 400 arrows | 0.9 |
| The slowest step of a drag, with 20 states and 60 arrows | 0.06 |
| The same with 300 arrows | 0.2 |
| Thorough scripts for 20 states and 10 events | 0.2 to 0.5 |
| Thorough scripts for 30 states and 20 events | 0.7 |
| The same, if the states form a combination lock or are all alike | 4 to 6 |

If there are more than 200 Thorough scripts, only those in view are drawn, though the exports have them all.

## The code

In site/src, rules/ and drawing/ are plain functions, state/ has the vars, and views/ has the markup.
The page tests share the helpers in views/steps.tests.

Thorough scripts start in rules/thorough.stet. It turns the diagram into a table of numbers (grid.stet),
finds the shortest script for each fault (faults.stet), and packs those into few steps (drafts.stet).
mirror.stet proves that what's true of the table is true of the diagram.

The page uses Stet's look, icons, panes, data_table, gestures, undo, uploads, dialog, toasts, tabs, menus,
tooltips, shortcuts and combobox. It leaves out extra/zoomable, which is for a picture with edges, since
the paper has none. It also leaves out data_table's grid, because a cell here holds whole arrows and
not a field to type in, and data_table's Header for the events' columns, since it can't hold the
button that renames one.
