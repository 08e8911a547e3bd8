// The part of a diagram that can be reached, as a table of small numbers. Thorough scripts take
// millions of steps to work out, which would be too slow on the arrows themselves.
import ./findings { Trigger }
import ./labels { name_key, no_response }
import ./machine { Arrow, StateId, react }
import ./moves { Move, along, ignoring }

// The largest diagram that gets Thorough scripts.
pub const max_states = 30
pub const max_events = 20

// A state and an event, by their places in the grid. The start is row 0.
pub type Row = Int where 0 <= it < max_states
pub type Column = Int where 0 <= it < max_events

// What a state does with an event. `reply` is the same number just when a tester sees the same.
pub data Cell { from: Row, event: Column, reply: Int?, to: Row, may_send: Bool }

// A script, or a part of one.
pub type Path = List<Cell>

// It always has its full size, so that any Row and Column have a cell. Nothing may be sent in the
// rows and columns that are left over.
pub type Grid {
  pub readonly states: List<StateId>,
  pub readonly cells: List<List<Cell>>,
  moves: List<List<Move?>>,
}

pub fn Grid.new(arrows: [Arrow], ignored: [Trigger], states: [StateId], events: [Text]) -> Grid {
  moves = List.filled_by(max_states, row => List.filled_by(max_events, column => {
    move_for(arrows, ignored, try states.get(row), try events.get(column))
  }))

  cells = List.filled_by(max_states, row => List.filled_by(max_events, column => {
    cell_for(arrows, states, row, column, moves[row][column])
  }))

  Grid { states, cells, moves }
}

// Every cell whose event may be sent, row by row.
pub fn Grid.sendable(self) -> List<Cell> { @cells.flatten().filter(cell => cell.may_send) }

pub fn Grid.move_at(self, cell: Cell) -> Move {
  @moves[cell.from][cell.event] else panic("only a flagged event has no move")
}

// It's none if the event is flagged in this state.
fn move_for(arrows: [Arrow], ignored: [Trigger], state: StateId, event: Str) -> Move? {
  match react(arrows, state, event) {
    :follows(arrow) => along(arrow)
    :unhandled if ignored.has(Trigger { state, event }) => ignoring(state, event)
    else => none
  }
}

fn cell_for(arrows: [Arrow], states: [StateId], from: Row, event: Column, move: Move?) -> Cell {
  sent = move else return Cell { from, event, reply: none, to: from, may_send: false }
  reply = if name_key(sent.response) == name_key(no_response) {
    none
  } else {
    arrows.find_where(arrow => arrow.response == sent.response)
  }

  to = states.find(sent.to) else panic("no arrow leads out of the states that can be reached")
  Cell { from, event, reply, to, may_send: true }
}
