// Carries what was found on the grid over to the claims about the suite.
part of thorough

import ./faults { exposed_if_sent }
import ./mirror {
  cell_for, exposing_is_catching, fault_is_turn, hidden_is_never_caught, is_cell_for,
  move_can_be_sent, path_is_script, turn_has_fault, wrong_response,
}

spec fn is_suite_for(grid: Grid, found: Survey, suite: Suite) -> Bool {
  found.are_complete(grid)
    and are_scripts_for(grid, found.paths, suite.scripts)
    and are_turns_for(grid, found.exposed, suite.caught)
    and are_turns_for(grid, found.hidden, suite.missed)
}

proof fn sends_all(
  grid: Grid,
  arrows: [Arrow],
  ignored: [Trigger],
  start: StateId,
  found: Survey,
  suite: Suite,
) {
  require mirrors(grid, arrows, ignored)
    and spans(grid, arrows, start)
    and is_suite_for(grid, found, suite)
  claim suite.replays(arrows, ignored, start) and suite.covers(arrows, ignored, start)

  prove every at, script in suite.scripts { is_script(arrows, ignored, start, script) } by {
    path_is_script(grid, arrows, ignored, found.paths[at], script)
  }

  prove every move: Move {
    every route: List<Arrow> {
      if is_move(arrows, ignored, move)
          and is_route(arrows, start, route)
          and end_of(route, start) == move.from {
        any script in suite.scripts { script.has(move) }
      }
    }
  } by {
    move_can_be_sent(grid, arrows, ignored, start, route, move)
    sends_one(grid, found, suite, cell_for(grid, move), move)
  }
}

proof fn sends_one(grid: Grid, found: Survey, suite: Suite, cell: Cell, move: Move) {
  require found.are_complete(grid) and are_scripts_for(grid, found.paths, suite.scripts)
  require is_cell_for(grid, cell, move) and not wrong_response(cell).is_hidden(grid, 0, 0)
  claim any script in suite.scripts { script.has(move) }

  prove every at, path in found.paths {
    if wrong_response(cell).is_exposed(grid, 0, path) { suite.scripts[at].has(move) }
  } by {
    exposed_if_sent(wrong_response(cell), grid, 0, path)
  }
}

proof fn counts_all(
  grid: Grid,
  arrows: [Arrow],
  ignored: [Trigger],
  start: StateId,
  found: Survey,
  suite: Suite,
) {
  require mirrors(grid, arrows, ignored)
    and spans(grid, arrows, start)
    and is_suite_for(grid, found, suite)
  claim suite.counts(arrows, ignored, start)

  prove every turn: WrongTurn {
    if is_wrong_turn(arrows, ignored, start, turn) {
      suite.caught.has(turn) or suite.missed.has(turn)
    }
  } by {
    turn_has_fault(grid, arrows, ignored, start, turn)
  }

  prove every turn: WrongTurn {
    every fault: Fault {
      if is_fault_for(grid, fault, turn) and fault.is_in(grid) {
        is_wrong_turn(arrows, ignored, start, turn)
      }
    }
  } by {
    // So nothing is counted that isn't a wrong turn.
    fault_is_turn(grid, arrows, ignored, start, fault, turn)
  }
}

proof fn catches_all(
  grid: Grid,
  arrows: [Arrow],
  ignored: [Trigger],
  start: StateId,
  found: Survey,
  suite: Suite,
) {
  require mirrors(grid, arrows, ignored)
    and grid.states.first() == start
    and is_suite_for(grid, found, suite)
  claim suite.catches(arrows, ignored, start)

  prove every turn: WrongTurn {
    every fault: Fault {
      every at, path in found.paths {
        if is_fault_for(grid, fault, turn) and fault.is_exposed(grid, 0, path) {
          catches(arrows, suite.scripts[at], turn, start)
        }
      }
    }
  } by {
    exposing_is_catching(grid, arrows, ignored, fault, turn, 0, path, suite.scripts[at])
  }

  prove every turn: WrongTurn {
    every fault in found.hidden {
      every script: Script {
        if is_fault_for(grid, fault, turn) and is_script(arrows, ignored, start, script) {
          not catches(arrows, script, turn, start)
        }
      }
    }
  } by {
    hidden_is_never_caught(grid, arrows, ignored, fault, turn, script)
  }
}
