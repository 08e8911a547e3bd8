// The file that a diagram is shared in. It goes by names and has no ids, so that it can be read in
// a code review, and it's loaded through the same edits as the page makes, so the same rules hold.
import json { Json }
import ./diagram { Diagram, Spot, State }
import ./old_labels { free_name, old_key, visible }

data NamedArrow is Json { from: Text, event: Text, response: Text, to: Text, bend: Spot? = none }

data Contents is Json {
  title: Text = "",
  start: Text? = none,
  states: List<State>,
  arrows: List<NamedArrow>,
}

pub data Unreadable { reason: Text }

pub fn write(diagram: Diagram) -> Text {
  arrows = diagram.arrows.map(arrow => NamedArrow {
    from: diagram.name_of(arrow.from),
    event: arrow.event,
    response: arrow.response,
    to: diagram.name_of(arrow.to),
    bend: diagram.bends.get(arrow.id),
  })

  start = diagram.start.map(id => diagram.name_of(id))
  json.pretty(json.encode(Contents {
    title: diagram.title,
    start,
    states: diagram.states.values(),
    arrows,
  }))
}

pub fn parse(text: Str) -> Diagram fails Unreadable {
  contents = json.try_decode<Contents>(text)
    else fail Unreadable { reason: "It isn't a diagram from this page." }
  var diagram = Diagram()
  diagram.retitle(contents.title)

  // The name that each state was given, by the old key of its name in the file.
  var names = Map<Text, Text>()
  for state in contents.states {
    key = old_key(state.name)
    was_allowed = not key.is_empty() and not names.has(key)
    name = if was_allowed { free_name(diagram, state.name) } else { state.name }
    names[key] = name
    id = diagram.add_state(name, state.at) catch refusal {
      fail Unreadable { reason: "State “{state.name}”: {refusal.message}" }
    }

    for event in state.ignored { diagram.set_ignored(id, mended(event), true) }
  }

  for arrow in contents.arrows {
    (from, to) = (given_name(names, arrow.from), given_name(names, arrow.to))
    id = diagram.connect(from, mended(arrow.event), mended(arrow.response), to) catch refusal {
      fail Unreadable { reason: "Arrow from “{arrow.from}” to “{arrow.to}”: {refusal.message}" }
    }

    diagram.bend_arrow(id, arrow.bend)
  }

  if contents.start is some(name) {
    start = diagram.state_named(given_name(names, name))
      else fail Unreadable { reason: "Its start isn't one of its states." }
    diagram.set_start(start)
  }

  diagram
}

fn given_name(names: Map<Text, Text>, name: Str) -> Text { names.get(old_key(name)) else name }

// A label that no version accepted is a slip in a file that was written by hand, and is refused.
fn mended(label: Str) -> Text {
  if old_key(label).is_empty() { label } else { visible(label) }
}
