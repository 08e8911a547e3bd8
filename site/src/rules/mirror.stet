// Proves that what's worked out on a grid is true of its diagram. None of this is run.
import ./faults { Fault, exposed_if_sent, stays_hidden }
import ./findings { Trigger }
import ./grid { Cell, Grid, Row, is_number_for, is_true_cell, max_events, max_states }
import ./machine { Arrow, StateId, react }
import ./moves { Move, is_move, is_script }
import ./routes { end_of, is_reachable, is_route }
import ./wrong_turns { WrongTurn, catches, is_wrong_turn }

// The grid lists each event, and each of its states, just once, and its cells are true. None
// of them is a conflict.
pub spec fn mirrors(grid: Grid, arrows: [Arrow], ignored: [Trigger]) -> Bool {
  (every arrow in arrows { grid.events.has(arrow.event) })
    and (every i, a in grid.states {
      every j, b in grid.states { i == j or a != b }
    })
    and (every i, a in grid.events {
      every j, b in grid.events { i == j or a != b }
    })
    and (every state in grid.states {
      every event in grid.events { react(arrows, state, event) is not :conflict }
    })
    and every from in 0..max_states {
      every event in 0..max_events {
        is_true_cell(
          arrows,
          ignored,
          grid.states,
          grid.events,
          grid.cells[from][event],
          grid.moves[from][event],
        )
      }
    }
}

pub spec fn is_cell_for(grid: Grid, cell: Cell, move: Move) -> Bool {
  grid.offers(cell) and grid.moves[cell.from][cell.event] == move
}

pub spec fn is_path_for(grid: Grid, path: [Cell], script: [Move]) -> Bool {
  path.size == script.size and every at, step in path { is_cell_for(grid, step, script[at]) }
}

pub spec fn is_fault_for(grid: Grid, fault: Fault, turn: WrongTurn) -> Bool {
  grid.states.get(fault.from) == turn.from
    and grid.events.get(fault.event) == turn.event
    and fault.to is some(wrong)
    and grid.states.get(wrong) == turn.wrong
    and grid.states.get(grid.cells[fault.from][fault.event].to) == turn.right
}

pub spec fn cell_for(grid: Grid, move: Move) -> Cell {
  grid.cells[grid.states.find(move.from) else 0][grid.events.find(move.event) else 0]
}

// A move from one of the grid's states has a cell, and leads to another of its states.
pub proof fn move_has_cell(grid: Grid, arrows: [Arrow], ignored: [Trigger], from: Row, move: Move) {
  require mirrors(grid, arrows, ignored)
    and grid.states.get(from) == move.from
    and is_move(arrows, ignored, move)
  claim is_cell_for(grid, cell_for(grid, move), move) and cell_for(grid, move).from == from
  claim grid.states.get(cell_for(grid, move).to) == move.to
}

pub proof fn cell_has_move(
  grid: Grid,
  arrows: [Arrow],
  ignored: [Trigger],
  cell: Cell,
  move: Move,
) {
  require mirrors(grid, arrows, ignored) and is_cell_for(grid, cell, move)
  claim is_move(arrows, ignored, move) and grid.events.get(cell.event) == move.event
  claim grid.states.get(cell.from) == move.from and grid.states.get(cell.to) == move.to
  claim is_number_for(arrows, move.reply(), cell.reply)
}

pub spec fn path_for(grid: Grid, script: [Move]) -> [Cell] {
  script.map(move => cell_for(grid, move))
}

pub proof fn script_has_path(
  grid: Grid,
  arrows: [Arrow],
  ignored: [Trigger],
  from: Row,
  script: [Move],
) {
  require mirrors(grid, arrows, ignored) and from < grid.states.size
  require is_script(arrows, ignored, grid.states[from], script)
  claim grid.is_path(from, path_for(grid, script))
    and is_path_for(grid, path_for(grid, script), script)

  if script.size > 0 {
    move_has_cell(grid, arrows, ignored, from, script[0])
    script_has_path(grid, arrows, ignored, cell_for(grid, script[0]).to, script[1..])
  }
}

pub proof fn path_is_script(
  grid: Grid,
  arrows: [Arrow],
  ignored: [Trigger],
  path: [Cell],
  script: [Move],
) {
  require mirrors(grid, arrows, ignored) and grid.states.size > 0
  require grid.is_path(0, path) and is_path_for(grid, path, script)
  claim is_script(arrows, ignored, grid.states[0], script)

  prove every at, move in script {
    is_move(arrows, ignored, move)
      and grid.states.get(path[at].from) == move.from
      and grid.states.get(path[at].to) == move.to
  }
}

proof fn steps_alike(
  grid: Grid,
  arrows: [Arrow],
  ignored: [Trigger],
  fault: Fault,
  turn: WrongTurn,
  actual: Row,
  step: Cell,
  move: Move,
) {
  require mirrors(grid, arrows, ignored) and actual < grid.states.size
  require is_fault_for(grid, fault, turn) and is_cell_for(grid, step, move)

  spec seen = react(arrows, grid.states[actual], move.event).reply()
  claim (fault.after(grid, actual, step) is none) == (seen != move.reply())
  claim if fault.after(grid, actual, step) is some(next) {
    grid.states.get(next) == turn.next(arrows, grid.states[actual], move.event)
  }

  cell_has_move(grid, arrows, ignored, step, move)
}

pub proof fn exposing_is_catching(
  grid: Grid,
  arrows: [Arrow],
  ignored: [Trigger],
  fault: Fault,
  turn: WrongTurn,
  actual: Row,
  path: [Cell],
  script: [Move],
) {
  require mirrors(grid, arrows, ignored) and actual < grid.states.size
  require is_fault_for(grid, fault, turn) and is_path_for(grid, path, script)
  claim fault.is_exposed(grid, actual, path) == catches(arrows, script, turn, grid.states[actual])

  if path.size > 0 {
    steps_alike(grid, arrows, ignored, fault, turn, actual, path[0], script[0])
    if fault.after(grid, actual, path[0]) is some(next) {
      exposing_is_catching(grid, arrows, ignored, fault, turn, next, path[1..], script[1..])
    }
  }
}

// The grid's states are those that can be reached, with the start first.
pub spec fn spans(grid: Grid, arrows: [Arrow], start: StateId) -> Bool {
  grid.states.first() == start
    and (every state: StateId { grid.states.has(state) == is_reachable(arrows, start, state) })
    and every arrow in arrows {
      if grid.states.has(arrow.from) { grid.states.has(arrow.to) }
    }
}

pub spec fn fault_for(grid: Grid, turn: WrongTurn) -> Fault {
  Fault {
    from: grid.states.find(turn.from) else 0,
    event: grid.events.find(turn.event) else 0,
    to: some(grid.states.find(turn.wrong) else 0),
  }
}

pub proof fn turn_has_fault(
  grid: Grid,
  arrows: [Arrow],
  ignored: [Trigger],
  start: StateId,
  turn: WrongTurn,
) {
  require mirrors(grid, arrows, ignored) and spans(grid, arrows, start)
  require is_wrong_turn(arrows, ignored, start, turn)
  claim is_fault_for(grid, fault_for(grid, turn), turn) and fault_for(grid, turn).is_in(grid)
}

pub proof fn fault_is_turn(
  grid: Grid,
  arrows: [Arrow],
  ignored: [Trigger],
  start: StateId,
  fault: Fault,
  turn: WrongTurn,
) {
  require mirrors(grid, arrows, ignored) and spans(grid, arrows, start)
  require is_fault_for(grid, fault, turn) and fault.is_in(grid)
  claim is_wrong_turn(arrows, ignored, start, turn)
}

pub proof fn hidden_is_never_caught(
  grid: Grid,
  arrows: [Arrow],
  ignored: [Trigger],
  fault: Fault,
  turn: WrongTurn,
  script: [Move],
) {
  require mirrors(grid, arrows, ignored) and is_fault_for(grid, fault, turn)
  require fault.is_hidden(grid, 0, 0) and is_script(arrows, ignored, grid.states[0], script)
  claim not catches(arrows, script, turn, grid.states[0])

  script_has_path(grid, arrows, ignored, 0, script)
  stays_hidden(fault, grid, path_for(grid, script))
  exposing_is_catching(grid, arrows, ignored, fault, turn, 0, path_for(grid, script), script)
}

pub spec fn wrong_response(cell: Cell) -> Fault {
  Fault { from: cell.from, event: cell.event, to: none }
}

// A script could take the route to this move, and then make it.
pub proof fn move_can_be_sent(
  grid: Grid,
  arrows: [Arrow],
  ignored: [Trigger],
  start: StateId,
  route: [Arrow],
  move: Move,
) {
  require mirrors(grid, arrows, ignored)
    and spans(grid, arrows, start)
    and is_move(arrows, ignored, move)
  require is_route(arrows, start, route) and end_of(route, start) == move.from
  claim is_cell_for(grid, cell_for(grid, move), move)
  claim not wrong_response(cell_for(grid, move)).is_hidden(grid, 0, 0)

  prove every at in 0..route.size { grid.states.has(route[at].from) }

  spec script = route.map(arrow => Move {
    from: arrow.from,
    event: arrow.event,
    response: arrow.response,
    to: arrow.to,
    arrow: arrow.id,
  }) + [move]

  script_has_path(grid, arrows, ignored, 0, script)
  spec path = path_for(grid, script)
  exposed_if_sent(wrong_response(cell_for(grid, move)), grid, 0, path)
  if wrong_response(cell_for(grid, move)).is_hidden(grid, 0, 0) {
    stays_hidden(wrong_response(cell_for(grid, move)), grid, path)
  }
}
