// A diagram as the browser keeps it. It's loaded through the same edits as the page makes, so the
// same rules hold.
import json { Json }
import ./diagram { Diagram, Refusal, Spot, State }
import ./machine { Arrow, ArrowId, StateId }
import ./old_labels { free_name, visible }

pub data Saved is Json {
  title: Text = "",
  states: Map<StateId, State> = Map(),
  arrows: List<Arrow> = [],
  start: StateId? = none,
  bends: Map<ArrowId, Spot> = Map(),
}

// Returns none if it's damaged.
pub fn Saved.restored(self) -> Diagram? {
  diagram = @redrawn() catch _ { return none }
  if diagram.start != @start or diagram.arrows.size != @arrows.size { return none }
  diagram
}

fn Saved.redrawn(self) -> Diagram fails Refusal {
  var diagram = Diagram()
  diagram.retitle(@title)
  for id, state in @states {
    diagram.put_state(id, State {
      name: free_name(diagram, state.name),
      at: state.at,
      ignored: state.ignored.map(event => visible(event)),
    })
  }

  if @start is some(start) { diagram.set_start(start) }
  for arrow in @arrows {
    diagram.put_arrow(Arrow {
      ..arrow,
      event: visible(arrow.event),
      response: visible(arrow.response),
    })
  }

  for id, bend in @bends { diagram.bend_arrow(id, bend) }
  diagram
}
