// What a tester would see of a feature that's wrong in one place, and how to bring that out.
import ./grid { Cell, Column, Grid, Path, Row, max_events, max_states }

// The cell leads to the state `to`, and so is a wrong turn. With no `to`, it gives a wrong response
// instead, which any script exposes just by sending it.
pub data Fault { from: Row, event: Column, to: Row? }

// Takes a step of a script on a feature that has the fault, and is really in the state `actual`.
// Returns the state that it's left in, or none if its response isn't what the step expects.
pub fn Fault.after(self, grid: Grid, actual: Row, step: Cell) -> Row? {
  cell = grid.cells[actual][step.event]
  if cell.reply != step.reply { return none }
  if actual == @from and step.event == @event { @to } else { cell.to }
}

// How many of these steps it takes for a response to differ, if one does.
pub fn Fault.exposed_after(self, grid: Grid, actual: Row, path: [Cell]) -> Int? {
  var state = actual
  for at, step in path { state = @after(grid, state, step) else return at + 1 }
  none
}

// Where a script thinks the feature is, and where it really is. That came of sending `event` at an
// earlier visit.
data Visit { expected: Row, actual: Row, earlier: Int, event: Column }

// The fewest steps that expose the fault, when a script has come to `expected` and the feature to
// `actual`. It's none if no steps could.
pub fn Fault.shortest_exposure(self, grid: Grid, expected: Row, actual: Row) -> Path? {
  var visits: List<Visit> = [Visit { expected, actual, earlier: 0, event: 0 }], done = 0
  var is_seen = List.filled(max_states * max_states, false)
  is_seen[pair(expected, actual)] = true
  while done < visits.size {
    visit = copy visits[done]
    for step in grid.cells[visit.expected] {
      if not step.may_send { continue }
      next = @after(grid, visit.actual, step) else return traced_back(grid, visits, done, step)
      if is_seen[pair(step.to, next)] { continue }
      is_seen[pair(step.to, next)] = true
      visits.push(Visit { expected: step.to, actual: next, earlier: done, event: step.event })
    }

    done += 1
  }

  none
}

fn pair(expected: Row, actual: Row) -> Int { expected * max_states + actual }

// The steps that led to a visit, and then one more.
fn traced_back(grid: Grid, visits: [Visit], end: Int, last: Cell) -> Path {
  var path: Path = [last], at = end
  while at > 0 {
    path.insert(0, grid.cells[visits[visits[at].earlier].expected][visits[at].event])
    at = visits[at].earlier
  }

  path
}
