import ./compare { compare }
import ./diagram { Diagram, Refusal }
import ./findings { alike_groups, conflicts, flagged, ignored, unreachable }
import ./labels { looks_blank, name_key, tidy }
import ./moves { Script, along }
import ./planner { plan }
import ./sessions { Label, Pick, Session }
import ./thorough { plan_thorough }

// All that the page works out from a diagram, in order, with each event given by its column.
fn report(diagram: Diagram, max_steps: Size) -> List<Text> {
  (arrows, states, events) = (diagram.arrows, diagram.states.keys(), diagram.events())
  var lines = List<Text>()
  for found in [flagged(diagram), ignored(diagram), conflicts(arrows)] {
    lines.push(found.map(it => "{it.state}:{column(events, it.event)}").join(" "))
  }

  for group in [unreachable(diagram)] + alike_groups(arrows, states) {
    lines.push(group.map(state => "{state}").join(" "))
  }

  for a in states {
    for b in states {
      lines.push(match compare(arrows, a, b) {
        :alike => "alike"
        :unclear => "unclear"
        :different(sent) => sent.map(event => "{column(events, event)}").join(" ")
      })
    }
  }

  start = diagram.start else return lines
  match plan(arrows, start, max_steps) {
    :scripts(scripts) => for script in scripts { lines.push(written(events, script.map(along))) }
    :blocked(route) => lines.push("blocked by {written(events, route.map(along))}")
  }

  if plan_thorough(arrows, ignored(diagram), start, max_steps) is :ready(suite) {
    for script in suite.scripts { lines.push(written(events, script)) }
    for turns in [suite.caught.keys(), suite.missed.keys()] {
      lines.push(turns.map(it => "{it.from}:{column(events, it.event)}:{it.wrong}").join(" "))
    }
  }

  lines
}

fn column(events: [Text], event: Text) -> Int {
  events.find(event) else panic("only the diagram's events are reported")
}

fn written(events: [Text], script: Script) -> Text {
  script
    .map(move => "{move.from} {column(events, move.event)} {move.response} {move.to}")
    .join("; ")
}

// `marks` has states ignore the old name, or the new one, which is then left over or another
// event's.
test "a rename leaves the problems, the look-alikes and the scripts as they were, in the same order" (
  session: Session,
  pick: Pick,
  label: Label,
  marks: [(Bool, Bool); 5],
) {
  var before = session.diagram()
  events = before.events()
  if events.is_empty() { return }
  (event, name) = (events[pick % events.size], tidy(label.text()))
  for at, (has_old, has_new) in marks {
    if has_old { before.set_ignored(at + 1, event, true) }
    if has_new { before.set_ignored(at + 1, name, true) }
  }

  var after = copy before
  if looks_blank(name)
      or events.any(other => other != event and name_key(other) == name_key(name)) {
    expect after.rename_event(event, label.text()) fails Refusal.unnamed_event | Refusal.event_taken
    expect after == before
    return
  }

  after.rename_event(event, label.text())
  expect after.events() == events.map(other => if other == event { name } else { other })
  for max_steps in [3, 8] { expect report(after, max_steps) == report(before, max_steps) }
}
