// Writes Thorough scripts, which also send ignored events, and catch every wrong turn that any
// script could.
import ./drafts { Goal, Legs, drafts }
import ./faults { Fault, Trial }
import ./findings { Trigger }
import ./grid { Cell, Grid, Path, max_events, max_states }
import ./machine { Arrow, StateId, react }
import ./mirror { is_fault_for, is_path_for, mirrors, spans }
import ./moves { Move, Script, is_move, is_script }
import ./planner { route_to_conflict }
import ./routes { Route, end_of, is_reachable, is_route, routes_from, stays_within }
import ./wrong_turns { WrongTurn, catches, is_wrong_turn }

part thorough_proof

pub data Suite { scripts: List<Script>, caught: Set<WrongTurn>, missed: Set<WrongTurn> }

// Each script replays exactly as written, and sends only what may be sent.
pub spec fn Suite.replays(self, arrows: [Arrow], ignored: [Trigger], start: StateId) -> Bool {
  every script in @scripts { is_script(arrows, ignored, start, script) }
}

// Every arrow and ignored event of a state that can be reached is in some script.
pub spec fn Suite.covers(self, arrows: [Arrow], ignored: [Trigger], start: StateId) -> Bool {
  every move: Move {
    if is_move(arrows, ignored, move) and is_reachable(arrows, start, move.from) {
      any script in @scripts { script.has(move) }
    }
  }
}

// Every wrong turn is counted, and nothing else is.
pub spec fn Suite.counts(self, arrows: [Arrow], ignored: [Trigger], start: StateId) -> Bool {
  every turn: WrongTurn {
    is_wrong_turn(arrows, ignored, start, turn) == (@caught.has(turn) or @missed.has(turn))
  }
}

// Each that's counted as caught is caught by one of these scripts, and no script at all could catch
// one that's counted as missed.
pub spec fn Suite.catches(self, arrows: [Arrow], ignored: [Trigger], start: StateId) -> Bool {
  (every turn in @caught {
    any script in @scripts { catches(arrows, script, turn, start) }
  })
    and every turn in @missed {
      every script: Script {
        if is_script(arrows, ignored, start, script) { not catches(arrows, script, turn, start) }
      }
    }
}

// A conflict blocks these scripts as it does the ordinary ones.
pub type ThoroughPlan = ready(Suite) | blocked(Route) | too_large

pub fn plan_thorough(
  arrows: [Arrow],
  ignored: [Trigger],
  start: StateId,
  max_steps: Size,
) -> ThoroughPlan {
  claim if result is :ready(suite) { suite.replays(arrows, ignored, start) }
  claim if result is :ready(suite) { suite.covers(arrows, ignored, start) }
  claim if result is :ready(suite) { suite.counts(arrows, ignored, start) }
  claim if result is :ready(suite) { suite.catches(arrows, ignored, start) }

  // Scripts are withheld only for a conflict that a tester could really get to, or for their size.
  claim if result is :blocked(route) {
    is_route(arrows, start, route)
      and route.last() is some(last)
      and react(arrows, last.from, last.event) is :conflict
  }

  claim if result is not :blocked(_) {
    every arrow in arrows {
      if is_reachable(arrows, start, arrow.from) {
        react(arrows, arrow.from, arrow.event) is not :conflict
      }
    }
  }

  claim if result is :too_large {
    routes_from(arrows, start).size > 30 or Set.of(arrows.map(arrow => arrow.event)).size > 20
  }

  routes = routes_from(arrows, start)
  if route_to_conflict(arrows, routes) is some(route) { return :blocked(route) }
  prove every route: List<Arrow> {
    if is_route(arrows, start, route) { routes.has(end_of(route, start)) }
  } by {
    stays_within(arrows, start, route, routes)
  }

  events = Set.of(arrows.map(arrow => arrow.event)).keys()
  if routes.size > max_states or events.size > max_events { return :too_large }
  grid = Grid(arrows, ignored, routes.keys(), events)
  prove mirrors(grid, arrows, ignored) and spans(grid, arrows, start)
  found = survey(grid, max_steps)
  suite = Suite {
    scripts: scripts_for(grid, found.paths),
    caught: turns_for(grid, found.exposed),
    missed: turns_for(grid, found.hidden),
  }

  proof sends_all(grid, arrows, ignored, start, found, suite)
  proof counts_all(grid, arrows, ignored, start, found, suite)
  proof catches_all(grid, arrows, ignored, start, found, suite)
  :ready(suite)
}

// Every fault of the grid is either `exposed` by one of the paths, or `hidden` from any.
data Survey { paths: List<Path>, exposed: List<Fault>, hidden: List<Fault> }

spec fn Survey.are_complete(self, grid: Grid) -> Bool {
  (every path in @paths { grid.is_path(0, path) })
    and (every fault: Fault {
      fault.is_in(grid) == (@exposed.has(fault) or @hidden.has(fault))
    })
    and (every fault in @exposed {
      any path in @paths { fault.is_exposed(grid, 0, path) }
    })
    and every fault in @hidden { fault.is_hidden(grid, 0, 0) }
}

fn survey(grid: Grid, max_steps: Size) -> Survey {
  claim result.are_complete(grid)

  var goals = List<Goal>(), exposed = List<Fault>(), hidden = List<Fault>()
  faults = faults_of(grid)
  for at, fault in faults {
    invariant every done: Fault {
      faults[..at].has(done) == (exposed.has(done) or hidden.has(done))
    }

    invariant exposed == goals.map(goal => goal.fault)

    if fault.shortest_exposure(grid, 0, 0) is some(shortest) {
      goals.push(Goal { fault, shortest })
      exposed.push(fault)
    } else {
      hidden.push(fault)
    }
  }

  Survey { paths: expose_all(grid, goals, max_steps), exposed, hidden }
}

// For each cell, a wrong response and each wrong turn.
fn faults_of(grid: Grid) -> List<Fault> {
  claim every fault: Fault { result.has(fault) == fault.is_in(grid) }

  var faults = List<Fault>()
  cells = grid.sendable()
  for at, cell in cells {
    invariant every fault: Fault {
      faults.has(fault)
        == (fault.is_in(grid) and cells[..at].has(grid.cells[fault.from][fault.event]))
    }

    faults.extend(faults_in(grid, cell))
  }

  faults
}

fn faults_in(grid: Grid, cell: Cell) -> List<Fault> {
  proved require grid.offers(cell)
  claim every fault: Fault {
    result.has(fault)
      == (fault.is_in(grid) and fault.from == cell.from and fault.event == cell.event)
  }

  var faults: List<Fault> = [Fault { from: cell.from, event: cell.event, to: none }]
  for wrong in 0..grid.states.size {
    if wrong != cell.to {
      faults.push(Fault { from: cell.from, event: cell.event, to: wrong })
    }
  }

  faults
}

// The goals that need the longest scripts go first, in a round for each length over `max_steps`. No
// later script is long enough to expose those, so each script keeps a goal that's its alone, and
// that accounts for its length.
fn expose_all(grid: Grid, goals: [Goal], max_steps: Size) -> List<Path> {
  proved require every goal in goals { grid.is_path(0, goal.shortest) }
  claim every path in result { grid.is_path(0, path) }
  claim every goal in goals {
    any path in result { goal.fault.is_exposed(grid, 0, path) }
  }

  legs = Legs(grid)
  var scripts = List<Path>(), left = goals.list()
  while left.map(goal => goal.shortest.size).max() is some(longest) {
    invariant every goal in left { goals.has(goal) }
    invariant every goal in goals {
      left.has(goal) or any path in scripts { goal.fault.is_exposed(grid, 0, path) }
    }

    due = left.filter(goal => goal.shortest.size == longest or longest <= max_steps)
    for script in drafts(grid, legs, due, max(longest, max_steps)) {
      // A goal is only struck off once a script exposes it.
      invariant every goal in goals {
        left.has(goal) or any path in scripts { goal.fault.is_exposed(grid, 0, path) }
      }

      trial = Trial(script)
      left.retain(goal => trial.steps_to_expose(grid, goal.fault) is none)
      scripts.push(script)
    }
  }

  scripts
}

fn scripts_for(grid: Grid, paths: [Path]) -> List<Script> {
  proved require every path in paths { grid.is_path(0, path) }
  claim are_scripts_for(grid, paths, result)

  paths.map(path => path.map(step => grid.move_at(step)))
}

spec fn are_scripts_for(grid: Grid, paths: [Path], scripts: [Script]) -> Bool {
  scripts.size == paths.size and every at, path in paths { is_path_for(grid, path, scripts[at]) }
}

fn turns_for(grid: Grid, faults: [Fault]) -> Set<WrongTurn> {
  claim are_turns_for(grid, faults, result)

  var turns = Set<WrongTurn>()
  for fault in faults {
    wrong = fault.to else continue
    turns.add(WrongTurn {
      from: grid.states[fault.from],
      event: grid.events[fault.event],
      right: grid.states[grid.cells[fault.from][fault.event].to],
      wrong: grid.states[wrong],
    })
  }

  turns
}

spec fn are_turns_for(grid: Grid, faults: [Fault], turns: Set<WrongTurn>) -> Bool {
  every turn: WrongTurn {
    turns.has(turn) == any fault in faults { is_fault_for(grid, fault, turn) }
  }
}
