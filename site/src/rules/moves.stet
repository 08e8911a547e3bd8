// The steps that scripts are made of.
import ./labels { no_response }
import ./machine { Arrow, ArrowId, StateId }

// An event that's sent in a state, with the response to expect and the state that follows. It has
// no arrow if the state ignores the event on purpose.
pub data Move { from: StateId, event: Text, response: Text, to: StateId, arrow: ArrowId? }

// A script, as the page shows it. It begins at the start.
pub type Walk = List<Move>

pub fn along(arrow: Arrow) -> Move {
  Move {
    from: arrow.from,
    event: arrow.event,
    response: arrow.response,
    to: arrow.to,
    arrow: arrow.id,
  }
}

pub fn ignoring(state: StateId, event: Str) -> Move {
  Move { from: state, event, response: no_response, to: state, arrow: none }
}
