// The part of a diagram that can be reached, as a table of small numbers. Thorough scripts take
// millions of steps to work out, which would be too slow on the arrows themselves.
import ./findings { Trigger }
import ./machine { Arrow, Reply, StateId, react }
import ./moves { Move, along, ignoring, is_move, may_send }

// The largest diagram that gets Thorough scripts.
pub const max_states = 30
pub const max_events = 20

// A state and an event, by their places in the grid. The start is row 0.
pub type Row = Int where 0 <= it < max_states
pub type Column = Int where 0 <= it < max_events

// What a state does with an event. `reply` is the same number just when a tester sees the same.
pub data Cell { from: Row, event: Column, reply: Int?, to: Row, may_send: Bool }

// A script, or a part of one.
pub type Path = List<Cell>

// It always has its full size, so that any Row and Column have a cell. Nothing may be sent in the
// rows and columns that are left over.
pub type Grid {
  pub readonly states: List<StateId>,
  pub readonly events: List<Text>,
  pub readonly cells: List<List<Cell>>,
  pub readonly moves: List<List<Move?>>,
}
  claim @states.size <= max_states and @events.size <= max_events
  claim @cells.size == max_states and every row in @cells { row.size == max_events }
  claim @moves.size == max_states and every row in @moves { row.size == max_events }
  claim every from in 0..max_states {
    every event in 0..max_events {
      @cells[from][event].from == from
        and @cells[from][event].event == event
        and if @cells[from][event].may_send { @moves[from][event] is not none }
    }
  }

pub fn Grid.new(arrows: [Arrow], ignored: [Trigger], states: [StateId], events: [Text]) -> Grid {
  require states.size <= max_states and events.size <= max_events
  proved require are_headings(arrows, states, events)
  claim result.states == states and result.events == events
  claim every from in 0..max_states {
    every event in 0..max_events {
      is_true_cell(
        arrows,
        ignored,
        states,
        events,
        result.cells[from][event],
        result.moves[from][event],
      )
    }
  }

  var cells = List<List<Cell>>(), moves = List<List<Move?>>()
  for from in 0..max_states {
    invariant cells.size == from and moves.size == from
    invariant every done in 0..from {
      is_true_row(arrows, ignored, states, events, done, cells[done], moves[done])
    }

    (row, its_moves) = build_row(arrows, ignored, states, events, from)
    cells.push(row)
    moves.push(its_moves)
  }

  Grid { states, events, cells, moves }
}

// Every cell whose event may be sent, row by row.
pub fn Grid.sendable(self) -> List<Cell> {
  claim every cell: Cell { result.has(cell) == @offers(cell) }

  @cells.flatten().filter(cell => cell.may_send)
}

pub fn Grid.move_at(self, cell: Cell) -> Move {
  proved require @moves[cell.from][cell.event] is not none
  claim @moves[cell.from][cell.event] == result

  @moves[cell.from][cell.event] else panic("only a flagged event has no move")
}

pub spec fn Grid.offers(self, cell: Cell) -> Bool {
  cell.may_send and cell == @cells[cell.from][cell.event]
}

// Each step may be sent, and begins where the one before it ended.
pub spec fn Grid.is_path(self, start: Row, path: [Cell]) -> Bool {
  every i, step in path {
    @offers(step) and step.from == if i == 0 { start } else { path[i - 1].to }
  }
}

pub fn row_after(path: [Cell], start: Row) -> Row { path.last()?.to else start }

// Each event is on some arrow, and no arrow leads out of the states.
pub spec fn are_headings(arrows: [Arrow], states: [StateId], events: [Text]) -> Bool {
  (every event in events {
    any arrow in arrows { arrow.event == event }
  })
    and every arrow in arrows {
      if states.has(arrow.from) { states.has(arrow.to) }
    }
}

// The cell and its move say what the diagram does.
pub spec fn is_true_cell(
  arrows: [Arrow],
  ignored: [Trigger],
  states: [StateId],
  events: [Text],
  cell: Cell,
  move: Move?,
) -> Bool {
  if cell.from >= states.size or cell.event >= events.size { return not cell.may_send }
  (state, event) = (states[cell.from], events[cell.event])
  reaction = react(arrows, state, event)
  cell.to < states.size
    and states[cell.to] == reaction.next(state)
    and is_number_for(arrows, reaction.reply(), cell.reply)
    and cell.may_send == may_send(arrows, ignored, state, event)
    and if cell.may_send {
      move is some(sent)
        and sent.from == state
        and sent.event == event
        and is_move(arrows, ignored, sent)
    }
}

// A response is numbered by the first arrow that has it.
pub spec fn is_number_for(arrows: [Arrow], reply: Reply, number: Int?) -> Bool {
  match reply {
    :response(words) => number is some(at)
      and 0 <= at < arrows.size
      and arrows[at].response == words
      and every earlier in 0..at { arrows[earlier].response != words }
    else => number is none
  }
}

spec fn is_true_row(
  arrows: [Arrow],
  ignored: [Trigger],
  states: [StateId],
  events: [Text],
  from: Int,
  cells: [Cell],
  moves: [Move?],
) -> Bool {
  cells.size == max_events and moves.size == max_events and every event, cell in cells {
    cell.from == from
      and cell.event == event
      and is_true_cell(arrows, ignored, states, events, cell, moves[event])
  }
}

fn build_row(
  arrows: [Arrow],
  ignored: [Trigger],
  states: [StateId],
  events: [Text],
  from: Row,
) -> (List<Cell>, List<Move?>) {
  proved require are_headings(arrows, states, events)
  claim is_true_row(arrows, ignored, states, events, from, result.0, result.1)

  var cells = List<Cell>(), moves = List<Move?>()
  for event in 0..max_events {
    (cell, move) = build_cell(arrows, ignored, states, events, from, event)
    cells.push(cell)
    moves.push(move)
  }

  (cells, moves)
}

// There's no move if the event is flagged in this state.
fn build_cell(
  arrows: [Arrow],
  ignored: [Trigger],
  states: [StateId],
  events: [Text],
  from: Row,
  event: Column,
) -> (Cell, Move?) {
  proved require are_headings(arrows, states, events)
  claim result.0.from == from and result.0.event == event
  claim is_true_cell(arrows, ignored, states, events, result.0, result.1)

  if from >= states.size or event >= events.size {
    return (Cell { from, event, reply: none, to: from, may_send: false }, none)
  }

  (state, name) = (states[from], events[event])
  reaction = react(arrows, state, name)
  move: Move? = match reaction {
    :follows(arrow) => along(arrow)
    :unhandled if ignored.has(Trigger { state, event: name }) => ignoring(state, name)
    else => none
  }

  reply = if reaction.seen() is :response(words) {
    arrows.find_where(arrow => arrow.response == words)
  } else {
    none
  }

  // So the next line can't panic.
  prove states.has(reaction.next(state))
  to = states.find(reaction.next(state))
    else panic("no arrow leads out of the states that can be reached")
  (Cell { from, event, reply, to, may_send: move is not none }, move)
}
