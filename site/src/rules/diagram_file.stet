// The file that a diagram is shared in. It goes by names and has no ids, so that it can be read in
// a code review, and it's loaded through the same edits as the page makes, so the same rules hold.
import json { Json }
import ./diagram { Diagram, Spot, State }

data NamedArrow is Json { from: Text, event: Text, response: Text, to: Text, bend: Spot? = none }

data Contents is Json {
  title: Text = "",
  start: Text? = none,
  states: List<State>,
  arrows: List<NamedArrow>,
}

pub data Unreadable { reason: Text }

pub fn write(diagram: Diagram) -> Text {
  arrows = diagram.arrows.map(arrow => NamedArrow {
    from: diagram.name_of(arrow.from),
    event: arrow.event,
    response: arrow.response,
    to: diagram.name_of(arrow.to),
    bend: diagram.bends.get(arrow.id),
  })

  start = diagram.start.map(id => diagram.name_of(id))
  json.pretty(json.encode(Contents {
    title: diagram.title,
    start,
    states: diagram.states.values(),
    arrows,
  }))
}

pub fn parse(text: Str) -> Diagram fails Unreadable {
  contents = json.try_decode<Contents>(text)
    else fail Unreadable { reason: "It isn't a diagram from this page." }
  var diagram = Diagram()
  diagram.retitle(contents.title)
  for state in contents.states {
    id = diagram.add_state(state.name, state.at) catch refusal {
      fail Unreadable { reason: "State “{state.name}”: {refusal.message}" }
    }

    for event in state.ignored { diagram.set_ignored(id, event, true) }
  }

  for arrow in contents.arrows {
    id = diagram.connect(arrow.from, arrow.event, arrow.response, arrow.to) catch refusal {
      fail Unreadable { reason: "Arrow from “{arrow.from}” to “{arrow.to}”: {refusal.message}" }
    }

    diagram.bend_arrow(id, arrow.bend)
  }

  if contents.start is some(name) {
    start = diagram.state_named(name)
      else fail Unreadable { reason: "Its start isn't one of its states." }
    diagram.set_start(start)
  }

  diagram
}
