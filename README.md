# State Machine Test Planner

Draw a feature's states and the arrows between them. The page flags missing and conflicting events,
offers to merge states that respond alike, and writes numbered test scripts that it replays on the
diagram. It has no server, and keeps one diagram in the browser.

It's written in Stet, whose pages are experimental. It has only been tried in Chromium.

    stet run --watch    # serves the page, and needs Node 22.15 or later
    stet test           # the page tests need Chromium
    stet prove
    stet release        # writes the site to site/dist

## Using it

- **Draw.** Double-click the paper to add a state. Select a state, and drag its knob to a state or to
  the paper to add an arrow. Boxes and labels can be dragged, and double-clicked to edit. **Table**
  shows the same diagram as states against events, with each state's name in full.
- **Keys.** Tab selects each box and label, and brings it into view. The arrow keys move it, Enter
  edits it, and `?` lists the rest.
- **Rename event** renames an event on all of its arrows. It's beside Edit for a selected arrow, where
  its key is R, and at the head of each event's column in Table. Edit changes one arrow alone.
- **Problems** lists unhandled events, conflicts and states that can't be reached. Give an unhandled
  event an arrow, or say that it's ignored on purpose.
- **Look-alikes** offers the merges, and shows the events that tell any other two states apart.
- **Scripts** highlights and replays each script, and exports them as a checklist or as CSV.
  **Thorough** makes them try ignored events and catch wrong turns too.
- **File** starts a new diagram, saves this one as JSON for **Open** to read, and has three examples.

## Where the brief was silent

- **A conflict that can be reached holds up all the scripts** until it's resolved. No script could
  both cover its arrows and be sure to replay as written. Two identical arrows are a conflict too.
- An event with no arrow gets no response, and the state stays as it is. Ignoring it on purpose only
  clears its flag, and has Thorough scripts send it. Ordinary scripts don't send such events.
- Every arrow needs a response, since that's all that a tester can see. States' names don't count,
  so any two states with no arrows out are alike.
- **An arrow is silent if its response is "no response",** whatever its capitals, extra spaces or
  invisible characters, and in older saves and files too. No other words make it so. A tester sees
  just what an event with no arrow gives, so comparisons and merges take the two for the same, but it
  still leads to its next state. In all else it's an ordinary arrow, and the scripts cover it.
- **A merge never turns a flagged event into an ignored one.** An event that was flagged in any of the
  merged states is flagged in the kept one, unless that has an arrow for it, or it's no longer on any
  arrow. The kept state's other ignore marks stay, even for an event whose last arrow the merge takes
  away, and it gains none.
- A merge unbends the arrows that it redirects.
- An export doesn't list what can't be reached.
- Look-alikes may give a flagged event as evidence.
- Deleting the start passes it to the oldest state.
- Undo keeps 200 steps.
- A file's unknown fields are dropped.
- If a conflict hides part of what two states do, and nothing else separates them, the page says
  "Can't tell yet".
- Capitals, extra spaces and invisible characters don't make a different state name or event.
  The same goes for responses, except that their capitals count. A no-break space is a space, and a
  label that has only spaces or invisible characters is blank.
- In an arrow's form, an event is spelled as its other arrows spell it, so Edit can only respell an
  event with one arrow. The states that ignore it go on ignoring it. Another word there is another
  event. If it's the name of a deleted event, that event's ignore marks come back.
- Drawing an arrow for an ignored event clears that state's mark, so deleting it flags the event again.
- An ignore mark outlives its event's last arrow, so that redrawing an arrow loses no decisions.
  It lasts until another event is renamed to that name.
- Earlier versions of the page accepted invisible labels, and states whose names looked the same. In
  a save or a file, they become "(blank)" and "Name (another)".
- Each edit is saved at once, and outlasts a crash. The browser asks before leaving a title or a form
  that's half typed, or edits that it had no room to save.
- If a tab has missed another's save, its next edit is dropped. It says so, and shows the newer diagram.
- Another tab's edit closes a form, and what was typed in it is lost.
- A save that can't be read is reported and kept, with no download.
- An earlier version's save is read until the first edit, and is never changed. So going back to that
  version would show the diagram as it was then.
- A "→" on the page points from the first label to the second, so the first is at the left, or above,
  even in Hebrew or Arabic. The checklist is plain text, and a viewer may turn its headings round.
- Scripts are at most 3, 8 or 200 steps long, as you choose, unless an arrow is farther from the
  start than that. None is redundant, but they may not be the fewest possible.

## Renaming an event

- **A rename changes only the event's name,** on all of its arrows, reachable or not, and in the states
  that ignore it. The problems, the look-alikes, the scripts and Table's columns are otherwise as they
  were, and a replay keeps its place. It's one step of Undo, unless the name is just as it was.
- **A rename that's refused or cancelled changes nothing.**
- The new name is tidied like any label, and may differ from the old in capitals alone. It's refused if
  it's blank, or if another event that's on an arrow has it, however that's spelled. So a rename never
  joins two events.
- The name of an event that has lost its last arrow is free. A rename to it drops the ignore marks that
  were left under that name, since they would hide the renamed event's flags. Undo brings them back.
- The old name is free afterward. An arrow that's drawn with it has a new event, which is flagged afresh.
- A heading in Table shows up to three lines of its event's name, and all of it on hover.

## Thorough scripts

The switch is off at first, and is remembered. With it on:

- The scripts cover every reachable arrow, and send each event that a reachable state ignores on
  purpose. Such a step expects "no response", and stays where it is. They never send a flagged event.
  A mark for an event that's on no arrow isn't sent or counted.
- **They catch every wrong turn that any script could.** In a wrong turn, one reachable arrow or ignored
  event gives the right response, but always leads to one wrong state, among those that can be reached.
  From there the feature follows the diagram. A script catches it if some step's response would differ.
- The rest are listed by their right state and wrong state. Either the two are look-alikes, or it
  would take a flagged event.
- **Nothing is promised about several faults at once, or about states that the diagram lacks.**
- A script is longer than you chose only if it alone sends or catches something that no shorter script
  could. Each sends or catches something that no other does, but the total may not be the least possible.
- **The limit is 30 reachable states and 20 events.** Beyond either, the page says so and shows the
  ordinary scripts. Every event that's on an arrow counts, even if that arrow can't be reached.
- A conflict that can be reached holds these up too, whatever the diagram's size.
- An ignored step's number is on its state's box, where three or more in a row read "2–5". If a script
  of over 8 steps has more than fit, they end in "…". The replay names the step and its event beside the box.

## The drawing

- **A label that the page places overlaps no box and no other label, and sits on its own arrow, near
  its states. The limit for that is 20 states and 60 arrows.** Beyond it labels still don't overlap,
  but they may be far out, and dragging slows. At any size, a label goes as far as it must to find
  room, so spreading crowded boxes out brings their labels closer.
- Boxes, and labels placed by hand, stay where they were put, even on top of each other. Such a label's
  place is measured from its arrow's states, so it goes along when one of them is moved. It's unbent
  if a merge redirects its arrow.
- **Nothing on a box hides an arrowhead.** A box's tags are inside its outline, and arrowheads are drawn
  over the boxes, their knobs and the start's marker.
- **Up to the same limit, the step numbers of a label that the page places cover no arrowhead and no words.**
  They stand on its top edge, where it has room for those of any script, so opening another moves nothing.
  **That doesn't hold for a label placed by hand.** It stays put, even if it or its numbers cover something.
- **A double-click on a box or a label opens its form, and changes nothing.** The selection's buttons are
  at the foot of the drawing, or higher up if that's where you clicked, so they never come up under the pointer.
- During a drag, the page moves only the labels on the dragged box's arrows and those in the way. The
  rest settle at the drop, and until then their numbers may cover something.
- If saving an arrow or renaming an event pushes a label off the canvas, the view is refitted, unless
  you've panned or zoomed.
- A name, an event or a response of up to 80 characters is shown in full, on lines of up to 26. A longer
  one shows its first 40 and last 39, with "…" between, and all of it on hover. A letter with its
  accents, or an emoji, is one character.

## The rules that it keeps

These are **proved** for every diagram. The files are in site/src/rules, apart from scene.stet, which
is in site/src/drawing. "Silence" is what a tester gets from a "no response" arrow or from no arrow,
and counts as one response.

| Rule | File |
|-|-|
| Together the scripts cover every arrow that can be reached from the start. They're withheld only for a conflict that can be reached. | planner.stet |
| Each script replays exactly as written. From the start, each event has just one arrow to follow, and gets the response that's listed. | planner.stet |
| Each Thorough script replays exactly as written, and none sends a flagged event. Together they cover every arrow and ignored event of the states that can be reached. They're withheld only for a conflict that can be reached, or beyond 30 reachable states or 20 events. | thorough.stet, moves.stet, findings.stet |
| Every wrong turn is counted once, as caught or as missed. A caught one would change a response in one of the scripts. A missed one couldn't be caught by any script that sends no flagged event. | thorough.stet, wrong_turns.stet |
| Two states are called different only with a sequence of events that meets no conflict, and whose last event gets different responses from them. The difference may be in capitals or punctuation alone. | compare.stet |
| Two states are called alike exactly when every sequence gets the same responses from both, and meets no conflict. "Can't tell yet" is only said of a diagram that has a conflict. | compare.stet |
| Any two alike states are offered for merging in the same group, and a group has only alike states, once each. Merging states that are alike always goes through. | findings.stet, diagram.stet |
| A merge changes the responses to no sequence of events, from the start or from any state. The group's other states go, and the rest keep their names and places. | diagram.stet, merge.stet |
| An event that was flagged in any of the merged states is flagged in the kept one, unless that has an arrow for it, or it's no longer on any arrow. No other ignore mark of a remaining state is lost, and none is gained. | diagram.stet, findings.stet |
| In every state, each of the diagram's events is handled, ignored on purpose or flagged. One that's handled, or ignored under any spelling, isn't flagged as missing. A conflict is flagged exactly when a state has several arrows for one event. | findings.stet, machine.stet |
| A state is listed as unreachable exactly when no route leads to it from the start. | findings.stet |
| However a diagram was edited or loaded, each arrow has a state at each end, and there's a start if there's a state. States' names differ, and no name, event or response is blank. An event is spelled the same on all of its arrows, and so is a response. | diagram.stet |
| Adding, editing or removing a state changes nothing else, except that the first state becomes the start, and a removed one takes its arrows and passes the start on. | diagram.stet |
| Adding, editing or removing an arrow changes no other. A saved arrow may take another arrow's spelling of its event or response. It clears its state's ignore mark for the event, and loses its bend if an end moved. | diagram.stet |
| Adding or renaming a state, or saving an arrow, is refused exactly when a label is blank, the name is taken or a state is missing. A refusal changes nothing. | diagram.stet |
| Renaming an event changes its name on each of its arrows. The states that ignored it, and no others, ignore the new name, and all else is as it was. It's refused exactly when the event is on no arrow, or the name is blank or another event's. A refusal changes nothing. | diagram.stet |
| After a rename, each event is flagged, ignored or in conflict in just the states where it was, and the same states are unreachable or alike. With the new name for the old, every sequence of events gets the responses that it did. | renaming.stet |
| Each step of a script is numbered, and has its event and response, and the names of the states that it's sent in and leads to. It's marked as ignored exactly when it has no arrow. | sheet.stet |
| Except during a drag, a label that the page places, and the room for its step numbers, keep clear of every box, every other label and the room for that one's numbers. The replay's note of an ignored event keeps clear of the end of every arrow. | scene.stet |

The proofs have three limits:

- They're about the answers that those files work out. Showing, saving and exporting the answers is
  only tested.
- They say that an answer is right, and not that one always comes. That the page doesn't hang or stop
  with an error is only tested. No rule relies on the code checking its own answer as it runs.
- They trust labels.stet to tidy a label and to say which labels are blank or the same. They also trust
  the drawing's own measure of "clear", which for a label and its numbers is 12 pixels, or 18 from a box.

These are **only tested**:

- That labels.stet overlooks a name's capitals, extra spaces and each character that Unicode calls
  invisible, and keeps other names apart. Characters that merely resemble each other, such as straight
  and curly quotes, count as different.
- That a diagram reads back from its file, and from the browser's save. That's tried on generated
  editing sessions with awkward labels, and on saves and files with earlier versions' labels.
- That the checklist and the CSV say what the steps do. Whole exports of generated diagrams, and
  downloads from the page, are replayed on their diagrams and checked for coverage. The tests read
  them, and no spreadsheet or Markdown viewer has. The CSV puts a `'` before a label that a spreadsheet
  might change or run, such as `007` or `--force`.
- That the sequence that tells two states apart is the shortest. If the diagram has a conflict, it's also
  only tested that one is found whenever there is one.
- That scripts keep to their length, and that none is redundant. Thorough ones are compared with a slow
  model on generated diagrams of up to 7 states, and their totals are checked on one diagram.
- How the missed wrong turns are grouped into entries, and the reason that each is given.
- That after a rename the page writes the very same scripts, tells states apart by the same events, and
  lists the problems, the look-alikes and Table's columns in the same order. That's tried on
  generated editing sessions.
- That a label's step numbers stay in their room and off its own words, and that each arrowhead is within
  18 pixels of its box. So it's only tested that no note, and no tag on a box or on a label that the page
  placed, touches an arrowhead. That's tried on generated diagrams, and measured on the page.
- That every arrow gets a label, which is on the arrow and strays only for lack of room, and that what
  was placed by hand stays put. That's tried on generated diagrams of 20 states and 60 arrows.
- That text on the drawing is shown in full, inside its outline. Its width is a generous guess, tried
  with one set of fonts, so a line of unusually wide characters, or a much wider font, could stick out.
- All that the page shows and does, including which edit a control makes: the drawing, highlights,
  tables and counts, gestures, forms, Undo and storage. Colors and outlines have only been looked at,
  and a crash was tried by hand.

The page is tested with 60 states, and the search for alike states with 300. A ring of 200 states and
400 arrows takes about two seconds to open. The analysis runs after each edit to the arrows or the
states, so a far larger diagram will be slow.

Thorough scripts were timed by hand. With 20 states and 10 events they take about 0.3 seconds, and the
hardest diagram that was tried took 1.2. At the limit they take one or two seconds, or up to eight if all
the states are alike or they form a combination lock. The page waits meanwhile. If there are more than 200,
only those in view are drawn, though the exports have them all. Renaming an event has them worked out
again, so it takes as long as any other edit to an arrow.

## The code

In site/src, rules/ and drawing/ are plain functions, state/ has the vars, and views/ has the markup.

Thorough scripts start in rules/thorough.stet. It turns the diagram into a table of numbers (grid.stet),
finds the shortest script for each fault (faults.stet), and packs those into few steps (drafts.stet).
mirror.stet proves that what's true of the table is true of the diagram.

It uses Stet's look, icons, panes, data_table, gestures, undo, uploads, dialog, toasts, tabs, menus,
tooltips, shortcuts and combobox. It leaves out extra/zoomable, which is for a picture with edges, since
the paper has none. It also leaves out data_table's grid, because a cell here holds whole arrows and
not a field to type in, and data_table's Header for the events' columns, since it can't hold the
button that renames one.
