# State Machine Test Planner

Draw a feature's states and the arrows between them. The page flags missing and conflicting events,
offers to merge states that respond alike, and writes numbered test scripts that it replays on the
diagram. It has no server, and keeps one diagram in the browser.

It's written in Stet, whose pages are experimental. It has only been tried in Chromium.

    stet run --watch    # serves the page, and needs Node 22.15 or later
    stet test           # the page tests need Chromium
    stet prove
    stet release        # writes the site to site/dist

## Using it

- **Draw.** Double-click the paper to add a state. Select a state, and drag its knob to a state or to
  the paper to add an arrow. Boxes and labels can be dragged, and double-clicked to edit. **Table**
  shows the same diagram as states against events, and `?` lists the keys.
- **Problems** lists unhandled events, conflicts and states that can't be reached. Give an unhandled
  event an arrow, or say that it's ignored on purpose.
- **Look-alikes** offers the merges, and shows the events that tell any other two states apart.
- **Scripts** highlights and replays each script, and exports them as a checklist or as CSV.
- **File** starts a new diagram, saves this one as JSON for **Open** to read, and has three examples.

## Where the brief was silent

- **A conflict that can be reached holds up all the scripts** until it's resolved. No script could
  both cover its arrows and be sure to replay as written. Two identical arrows are a conflict too.
- An event with no arrow gets no response, and the state stays as it is. Ignoring it on purpose only
  clears its flag. Scripts don't send such events.
- Every arrow needs a response, since that's all that a tester can see. States' names don't count,
  so any two states with no arrows out are alike.
- After a merge, the kept state ignores on purpose just what it did before. The other states' marks
  go with them, so an event that only they ignored is still flagged.
- If a conflict hides part of what two states do, and nothing else separates them, the page says
  "Can't tell yet".
- Capitals and extra spaces don't make a different state name or event. Responses are compared
  exactly, apart from extra spaces.
- Scripts are at most 3, 8 or 200 steps long, as you choose, unless an arrow is farther from the
  start than that. None is redundant, but they may not be the fewest possible.

## The rules that it keeps

These are **proved** for every diagram, of calls that return. The files are in site/src/rules.

| Rule | File |
|-|-|
| Together the scripts cover every arrow that can be reached from the start. They're withheld only for a conflict that can really be reached. | planner.stet |
| Each script replays exactly as written. From the start, each event has just one arrow to follow, and gets the response that's listed. | planner.stet |
| Two states are called different only with a sequence of events that gets different responses from them, and meets no conflict. | compare.stet |
| Two states are called alike only if every sequence gets the same responses from both. In a diagram with no conflict, a comparison says one or the other. | compare.stet |
| Merging two states removes just the one, and changes the responses to no sequence of events, from the start or from any state. | diagram.stet, merge.stet |
| In every state, each of the diagram's events is handled, ignored on purpose or flagged, and one that's handled or ignored isn't flagged as missing. A conflict is flagged exactly when a state has several arrows for one event. | findings.stet, machine.stet |
| No edit leaves an arrow without a state at each end, or leaves states without a start. | diagram.stet |

These are **only tested**:

- That the searches end, that a telling sequence is the shortest, that every group of alike states is
  offered and can be merged, and that the right states are listed as unreachable.
- That scripts keep to their length, and that none is redundant.
- All that the page shows and does: the drawing, highlights, tables and counts, gestures, forms, Undo,
  storage, files and exports. Colors have only been looked at.

The largest diagram that's tested has 60 states and 120 arrows, and takes about a second to open. The
analysis runs after each edit to the arrows or the states, so a far larger one will be slow.

## The code

In site/src, rules/ and drawing/ are plain functions, state/ has the vars, and views/ has the markup.

It uses Stet's look, icons, panes, data_table, gestures, undo, uploads, dialog, toasts, tabs, menus,
tooltips, shortcuts and combobox. It leaves out extra/zoomable, which is for a picture with edges, since
the paper has none. It also leaves out data_table's grid, because a cell here holds whole arrows and
not a field to type in.
