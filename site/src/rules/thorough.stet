// Writes Thorough scripts, which also send ignored events, and catch every wrong turn that any
// script could.
import ./drafts { Goal, Legs, drafts }
import ./faults { Fault, Trial }
import ./findings { Trigger }
import ./grid { Grid, Path, max_events, max_states }
import ./machine { Arrow, StateId }
import ./moves { Walk }
import ./planner { route_to_conflict }
import ./routes { routes_from }

// A feature that gives the right response to `event` in the state `from`, but is then always in
// the state `wrong`, and not in `right`.
pub data WrongTurn { from: StateId, event: Text, right: StateId, wrong: StateId }

pub data Suite { scripts: List<Walk>, caught: Set<WrongTurn>, missed: Set<WrongTurn> }

// A conflict blocks these scripts as it does the ordinary ones.
pub type ThoroughPlan = ready(Suite) | blocked(List<Arrow>) | too_large

pub fn plan_thorough(
  arrows: [Arrow],
  ignored: [Trigger],
  start: StateId,
  max_steps: Size,
) -> ThoroughPlan {
  routes = routes_from(arrows, start)
  if route_to_conflict(arrows, routes) is some(route) { return :blocked(route) }
  events = Set.of(arrows.map(arrow => arrow.event)).keys()
  if routes.size > max_states or events.size > max_events { return :too_large }
  :ready(suite_for(Grid(arrows, ignored, routes.keys(), events), max_steps))
}

fn suite_for(grid: Grid, max_steps: Size) -> Suite {
  var goals = List<Goal>(), caught = Set<WrongTurn>(), missed = Set<WrongTurn>()
  for fault in faults_of(grid) {
    shortest = fault.shortest_exposure(grid, 0, 0)
    if turn_of(grid, fault) is some(turn) {
      if shortest is none { missed.add(turn) } else { caught.add(turn) }
    }

    if shortest is some(path) { goals.push(Goal { fault, shortest: path }) }
  }

  scripts = expose_all(grid, goals, max_steps).map(path => path.map(step => grid.move_at(step)))
  Suite { scripts, caught, missed }
}

// For each cell, a wrong response and each wrong turn.
fn faults_of(grid: Grid) -> List<Fault> {
  var faults = List<Fault>()
  for cell in grid.sendable() {
    faults.push(Fault { from: cell.from, event: cell.event, to: none })
    for wrong in 0..grid.states.size {
      if wrong != cell.to {
        faults.push(Fault { from: cell.from, event: cell.event, to: wrong })
      }
    }
  }

  faults
}

fn turn_of(grid: Grid, fault: Fault) -> WrongTurn? {
  wrong = grid.states[try fault.to]
  move = grid.move_at(grid.cells[fault.from][fault.event])
  WrongTurn { from: move.from, event: move.event, right: move.to, wrong }
}

// The goals that need the longest scripts go first, in a round for each length over `max_steps`. No
// later script is long enough to expose those, so each script keeps a goal that's its alone, and
// that accounts for its length.
fn expose_all(grid: Grid, goals: [Goal], max_steps: Size) -> List<Path> {
  legs = Legs(grid)
  var scripts = List<Path>(), left = goals.list()
  while left.map(goal => goal.shortest.size).max() is some(longest) {
    due = left.filter(goal => goal.shortest.size == longest or longest <= max_steps)
    for script in drafts(grid, legs, due, max(longest, max_steps)) {
      trial = Trial(script)
      left.retain(goal => trial.steps_to_expose(grid, goal.fault) is none)
      scripts.push(script)
    }
  }

  scripts
}
