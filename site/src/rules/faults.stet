// What a tester would see of a feature that's wrong in one place, and how to bring that out.
import ./grid { Cell, Column, Grid, Path, Row, max_events, max_states }

// The cell leads to the state `to`, and so is a wrong turn. With no `to`, it gives a wrong response
// instead, which any script exposes just by sending it.
pub data Fault { from: Row, event: Column, to: Row? }

// Its cell may be sent, and any wrong state is one of the grid's, other than the right one.
pub spec fn Fault.is_in(self, grid: Grid) -> Bool {
  cell = grid.cells[@from][@event]
  cell.may_send and if @to is some(wrong) { wrong < grid.states.size and wrong != cell.to }
}

// Takes a step of a script on a feature that has the fault, and is really in the state `actual`.
// Returns the state that it's left in, or none if its response isn't what the step expects.
pub fn Fault.after(self, grid: Grid, actual: Row, step: Cell) -> Row? {
  cell = grid.cells[actual][step.event]
  if cell.reply != step.reply { return none }
  if actual == @from and step.event == @event { @to } else { cell.to }
}

pub spec fn Fault.is_exposed(self, grid: Grid, actual: Row, path: [Cell]) -> Bool {
  if path.size == 0 { return false }
  next = @after(grid, actual, path[0]) else return true
  @is_exposed(grid, next, path[1..])
}

// How many of these steps it takes for a response to differ, if one does.
pub fn Fault.exposed_after(self, grid: Grid, actual: Row, path: [Cell]) -> Int? {
  claim (result is not none) == @is_exposed(grid, actual, path)

  var state = actual
  for at, step in path {
    invariant @is_exposed(grid, actual, path) == @is_exposed(grid, state, path[at..])

    state = @after(grid, state, step) else return at + 1
  }

  none
}

// A script that's to be tried against many faults. Most are in cells that it never sends.
pub type Trial { pub readonly script: Path, is_sent: [[Bool; max_events]; max_states] }

pub fn Trial.new(script: [Cell]) -> Trial {
  claim result.script == script

  var is_sent = [[false; max_events]; max_states]
  for step in script { is_sent[step.from][step.event] = true }
  Trial { script, is_sent }
}

pub fn Trial.steps_to_expose(self, grid: Grid, fault: Fault) -> Int? {
  claim if result is not none { fault.is_exposed(grid, 0, @script) }

  if @is_sent[fault.from][fault.event] { fault.exposed_after(grid, 0, @script) } else { none }
}

// Where a script thinks the feature is, and where it really is. That came of sending `event` at an
// earlier visit.
data Visit { expected: Row, actual: Row, earlier: Int, event: Column }

// The fewest steps that expose the fault, when a script has come to `expected` and the feature to
// `actual`. It's none if no steps could.
pub fn Fault.shortest_exposure(self, grid: Grid, expected: Row, actual: Row) -> Path? {
  claim match result {
    some(path) => grid.is_path(expected, path) and @is_exposed(grid, actual, path)
    none => @is_hidden(grid, expected, actual)
  }

  var visits: List<Visit> = [Visit { expected, actual, earlier: 0, event: 0 }], done = 0
  var is_seen = List.filled(max_states * max_states, false)
  is_seen[pair(expected, actual)] = true
  while done < visits.size {
    invariant @is_tree(grid, visits, expected, actual)
      and lists_all(visits, is_seen)
      and is_seen[pair(expected, actual)]

    // No visit that's done leads anywhere new, so once they all are, the fault is hidden for good.
    invariant every old_visit in visits[..done] {
      @is_settled(grid, is_seen, old_visit.expected, old_visit.actual, max_events)
    }

    visit = copy visits[done]
    for column, step in grid.cells[visit.expected] {
      invariant @is_tree(grid, visits, expected, actual)
        and lists_all(visits, is_seen)
        and is_seen[pair(expected, actual)]
      invariant every old_visit in visits[..done] {
        @is_settled(grid, is_seen, old_visit.expected, old_visit.actual, max_events)
      }

      invariant @is_settled(grid, is_seen, visit.expected, visit.actual, column)

      if not step.may_send { continue }
      next = @after(grid, visit.actual, step) else return @traced_back(grid, visits, done, step)
      if is_seen[pair(step.to, next)] { continue }
      is_seen[pair(step.to, next)] = true
      visits.push(Visit { expected: step.to, actual: next, earlier: done, event: step.event })
    }

    done += 1
  }

  none
}

fn pair(expected: Row, actual: Row) -> Int { expected * max_states + actual }

// The steps that led to a visit, and then one more.
fn Fault.traced_back(self, grid: Grid, visits: [Visit], end: Int, last: Cell) -> Path {
  proved require 0 <= end < visits.size
    and @is_tree(grid, visits, visits[0].expected, visits[0].actual)
  proved require grid.offers(last)
    and last.from == visits[end].expected
    and @after(grid, visits[end].actual, last) is none
  claim grid.is_path(visits[0].expected, result) and @is_exposed(grid, visits[0].actual, result)

  var path: Path = [last], at = end
  while at > 0 {
    invariant grid.is_path(visits[at].expected, path) and @is_exposed(grid, visits[at].actual, path)

    path.insert(0, grid.cells[visits[visits[at].earlier].expected][visits[at].event])
    at = visits[at].earlier
  }

  path
}

// Each visit but the first is one step on from an earlier one.
spec fn Fault.is_tree(self, grid: Grid, visits: [Visit], expected: Row, actual: Row) -> Bool {
  visits.size > 0
    and visits[0].expected == expected
    and visits[0].actual == actual
    and every at in 1..visits.size {
      0 <= visits[at].earlier < at and @leads(grid, visits[visits[at].earlier], visits[at])
    }
}

spec fn Fault.leads(self, grid: Grid, from: Visit, to: Visit) -> Bool {
  step = grid.cells[from.expected][to.event]
  step.may_send and step.to == to.expected and @after(grid, from.actual, step) == to.actual
}

spec fn lists_all(visits: [Visit], is_seen: [Bool]) -> Bool {
  is_seen.size == max_states * max_states and every at, seen in is_seen {
    if seen {
      any visit in visits { pair(visit.expected, visit.actual) == at }
    }
  }
}

// None of the first `count` events exposes the fault here, or leads to a pair that hasn't been
// seen.
spec fn Fault.is_settled(
  self,
  grid: Grid,
  is_seen: [Bool],
  expected: Row,
  actual: Row,
  count: Int,
) -> Bool {
  every column, step in grid.cells[expected] {
    if column < count and step.may_send {
      @after(grid, actual, step) is some(next) and is_seen.get(pair(step.to, next)) == true
    }
  }
}

pub spec fn Fault.is_closed(self, grid: Grid, is_seen: [Bool]) -> Bool {
  every expected: Row {
    every actual: Row {
      if is_seen.get(pair(expected, actual)) == true {
        @is_settled(grid, is_seen, expected, actual, max_events)
      }
    }
  }
}

// The script and the feature are in one of a group of pairs of states, which no step leads out of,
// and where no step exposes the fault.
pub spec fn Fault.is_hidden(self, grid: Grid, expected: Row, actual: Row) -> Bool {
  opaque

  any is_seen: List<Bool> {
    @is_closed(grid, is_seen) and is_seen.get(pair(expected, actual)) == true
  }
}

pub proof fn stays_hidden(fault: Fault, grid: Grid, path: [Cell]) {
  require fault.is_hidden(grid, 0, 0) and grid.is_path(0, path)
  claim not fault.is_exposed(grid, 0, path)

  prove every is_seen: List<Bool> {
    if fault.is_closed(grid, is_seen) and is_seen.get(pair(0, 0)) == true {
      not fault.is_exposed(grid, 0, path)
    }
  } by {
    stays_hidden_from(fault, grid, is_seen, 0, 0, path)
  }
}

proof fn stays_hidden_from(
  fault: Fault,
  grid: Grid,
  is_seen: [Bool],
  expected: Row,
  actual: Row,
  path: [Cell],
) {
  require fault.is_closed(grid, is_seen) and is_seen.get(pair(expected, actual)) == true
  require grid.is_path(expected, path)
  claim not fault.is_exposed(grid, actual, path)

  if path.size > 0 and fault.after(grid, actual, path[0]) is some(next) {
    stays_hidden_from(fault, grid, is_seen, path[0].to, next, path[1..])
  }
}

// A wrong response is exposed by just the scripts that send its cell.
pub proof fn exposed_if_sent(fault: Fault, grid: Grid, start: Row, path: [Cell]) {
  require fault.to is none and grid.is_path(start, path)
  claim fault.is_exposed(grid, start, path) == path.has(grid.cells[fault.from][fault.event])

  if path.size > 0 { exposed_if_sent(fault, grid, path[0].to, path[1..]) }
}
