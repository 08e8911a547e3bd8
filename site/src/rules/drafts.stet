// Packs faults into few steps. Nothing here decides which faults count as caught.
import ./faults { Fault, Trial, exposed_if_sent }
import ./grid { Cell, Grid, Path, Row, max_events, max_states, row_after }

// How many of the nearest cells are weighed for each leg. More would be slower, and no shorter.
const cells_weighed = 3

// A fault that can be exposed, and the shortest script that does it.
pub data Goal { fault: Fault, shortest: Path }

// The pieces that scripts are put together from.
pub type Legs {
  // From each state, the shortest way to send each cell, with the nearest first.
  approaches: List<List<Path>>,
  // The steps that tell an expected state from an actual one. It's empty if there are none.
  checks: List<List<Path>>,
}

// Each leg is a path from the state that it's listed under.
pub spec fn Legs.are_in(self, grid: Grid) -> Bool {
  are_paths(grid, @approaches) and are_paths(grid, @checks)
}

pub spec fn are_paths(grid: Grid, by_state: [List<Path>]) -> Bool {
  by_state.size == max_states and every here, paths in by_state {
    every path in paths { grid.is_path(here, path) }
  }
}

pub fn Legs.new(grid: Grid) -> Legs {
  claim result.are_in(grid)

  cells = grid.sendable()
  approaches = List.filled_by(max_states, here => {
    cells.filter_map(cell => approach_to(grid, here, cell)).sorted_by(path => path.size)
  })

  checks = List.filled_by(max_states, expected => List.filled_by(max_states, actual => {
    check_between(grid, expected, actual) else []
  }))

  Legs { approaches, checks }
}

// The shortest way from `here` to send a cell. A wrong response shows at the step that sends its
// cell, and at no other, so that's just what the search for its exposure finds.
fn approach_to(grid: Grid, here: Row, cell: Cell) -> Path? {
  claim if result is some(path) {
    grid.is_path(here, path) and path.has(grid.cells[cell.from][cell.event])
  }

  gives_wrong_response = Fault { from: cell.from, event: cell.event, to: none }
  path = try gives_wrong_response.shortest_exposure(grid, here, here)
  proof exposed_if_sent(gives_wrong_response, grid, here, path)
  path
}

// The fewest steps that show that a feature is in `actual`, and not in `expected`. If nothing else
// is wrong with it, only that can make a response differ, so the same search finds those too.
fn check_between(grid: Grid, expected: Row, actual: Row) -> Path? {
  claim if result is some(path) { grid.is_path(expected, path) }

  no_fault(grid).shortest_exposure(grid, expected, actual)
}

// The search needs a fault, so this is a "wrong turn" to where its cell leads anyway.
fn no_fault(grid: Grid) -> Fault {
  // A feature that has it does just what the grid says.
  claim every actual: Row {
    every step: Cell {
      cell = grid.cells[actual][step.event]
      result.after(grid, actual, step)
        == if cell.reply == step.reply { some(cell.to) } else { none }
    }
  }

  Fault { from: 0, event: 0, to: grid.cells[0][0].to }
}

// Scripts of at most `room` steps that expose all these goals, which each have to fit in that. A
// script heads for the farthest goal that's left, and goes on by whichever leg exposes the most
// faults for each of its steps.
pub fn drafts(grid: Grid, legs: Legs, goals: [Goal], room: Int) -> List<Path> {
  proved require legs.are_in(grid) and every goal in goals { grid.is_path(0, goal.shortest) }
  claim every script in result { grid.is_path(0, script) }

  var hunt = Hunt(goals), scripts = List<Path>()
  for goal in goals.sorted_by(goal => -goal.shortest.size) {
    if not hunt.waiting[goal.fault.from][goal.fault.event].has(goal.fault) { continue }
    var script = copy goal.shortest
    hunt.follow(grid, script)
    while hunt.best_leg(grid, legs, row_after(script, 0), room - script.size) is some(leg) {
      hunt.follow(grid, leg)
      script.extend(leg)
    }

    hunt.start_over()
    scripts.push(script)
  }

  trimmed(grid, goals, scripts)
}

// The faults that haven't been exposed yet. A feature that has one is either `astray`, in some
// other state than the script expects, or `waiting` for the script to send its cell.
type Hunt { waiting: List<List<List<Fault>>>, astray: List<(Fault, Row)> = [] }

fn Hunt.new(goals: [Goal]) -> Hunt {
  var hunt = Hunt { waiting: List.filled(max_states, List.filled(max_events, List<Fault>())) }
  for goal in goals { hunt.wait_for(goal.fault) }
  hunt
}

fn Hunt.wait_for(edit self, fault: Fault) { @waiting[fault.from][fault.event].push(fault) }

fn Hunt.start_over(edit self) {
  for (fault, _) in @astray.take() { @wait_for(fault) }
}

fn Hunt.follow(edit self, grid: Grid, leg: [Cell]) {
  for step in leg {
    woken = @waiting[step.from][step.event].take().map(fault => (fault, step.from))
    for (fault, actual) in @astray.take() + woken {
      next = fault.after(grid, actual, step) else continue
      if next == step.to { @wait_for(fault) } else { @astray.push((fault, next)) }
    }
  }
}

// It's none if no leg that fits would expose anything.
fn Hunt.best_leg(self, grid: Grid, legs: Legs, here: Row, room: Int) -> Path? {
  proved require legs.are_in(grid)
  claim if result is some(leg) { grid.is_path(here, leg) }

  options = @options(grid, legs, here, room)
  yields = options.map(leg => F64(@exposed_count(grid, leg)) / F64(leg.size))
  best = try yields.max()
  if best == 0.0 { none } else { options[try yields.find(best)] }
}

// The legs that check on a feature that's astray, or that send a nearby cell and then check on it.
fn Hunt.options(self, grid: Grid, legs: Legs, here: Row, room: Int) -> List<Path> {
  proved require legs.are_in(grid)
  claim every leg in result { grid.is_path(here, leg) }

  var options = List<Path>(), weighed = 0
  for (_, actual) in @astray {
    check = legs.checks[here][actual]
    if 0 < check.size <= room and not options.has(check) { options.push(check) }
  }

  for approach in legs.approaches[here] {
    if approach.size > room or weighed == cells_weighed { break }
    cell = approach.last() else continue
    known = options.size
    for fault in @waiting[cell.from][cell.event] {
      leg = approach + legs.checks[cell.to][fault.to else cell.to]
      if leg.size <= room { options.push_unique(leg) }
    }

    if options.size > known { weighed += 1 }
  }

  options
}

fn Hunt.exposed_count(self, grid: Grid, leg: [Cell]) -> Int {
  var count = @astray.count(((fault, actual)) => fault.exposed_after(grid, actual, leg) is not none)
  for at, step in leg {
    if leg[..at].has(step) { continue }
    count += @waiting[step.from][step.event].count(
      fault => fault.exposed_after(grid, step.from, leg[at..]) is not none
    )
  }

  count
}

// Cuts each script off after its last step that exposes something that no other script does, and
// drops one that has no such step.
fn trimmed(grid: Grid, goals: [Goal], scripts: [Path]) -> List<Path> {
  proved require every script in scripts { grid.is_path(0, script) }
  claim every script in result { grid.is_path(0, script) }

  exposed = scripts.map(script => exposures(grid, goals, script))
  var times_exposed = List.filled(goals.size, 0), kept = List<Path>()
  for found in exposed {
    for (goal, _) in found { times_exposed[goal] += 1 }
  }

  for at, script in scripts {
    needed = exposed[at]
        .filter(((goal, _)) => times_exposed[goal] == 1)
        .map(((_, steps)) => steps)
        .max()
      else 0
    for (goal, steps) in exposed[at] {
      if steps > needed { times_exposed[goal] -= 1 }
    }

    if needed > 0 { kept.push(script[..needed]) }
  }

  kept
}

// The place of each goal that a script exposes, and how many steps that takes.
fn exposures(grid: Grid, goals: [Goal], script: [Cell]) -> List<(Int, Int)> {
  trial = Trial(script)
  var found = List<(Int, Int)>()
  for at, goal in goals {
    if trial.steps_to_expose(grid, goal.fault) is some(steps) { found.push((at, steps)) }
  }

  found
}
