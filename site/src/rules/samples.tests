// Small machines for the tests of the rules.
import ./diagram { Diagram, Spot }
import ./findings { flagged }
import ./machine { Arrow }

// Each row is a state, an event, a response and the next state. Arrows are numbered from 1.
pub fn arrows_of(rows: [(Int, Str, Str, Int)]) -> List<Arrow> {
  var arrows = List<Arrow>()
  for index, (from, event, response, to) in rows {
    arrows.push(Arrow { id: index + 1, from, event, response, to })
  }

  arrows
}

// The same with states by name. The first is the start.
pub fn diagram_of(rows: [(Str, Str, Str, Str)]) -> Diagram {
  var diagram = Diagram()
  for (from, event, response, to) in rows {
    for name in [from, to] {
      count = diagram.states.size
      at = Spot { x: i32(count % 5 * 340), y: i32(count / 5 * 240) }
      if diagram.state_named(name) is none { _ = diagram.add_state(name, at) }
    }

    diagram.connect(from, event, response, to)
  }

  diagram
}

pub fn with_all_ignored(take diagram: Diagram) -> Diagram {
  for flag in flagged(diagram) { diagram.set_ignored(flag.state, flag.event, true) }
  diagram
}

// Each state ticks on to the next, and the last completes a lap.
pub fn ring(size: Int) -> Diagram {
  rows = List.filled_by(
    size,
    n => ("S{n}", if n + 1 == size { "lap" } else { "tick" }, "S{(n + 1) % size}"),
  )
  diagram_of(rows.map(row => (row.0[..], "next", row.1[..], row.2[..])))
}

pub const subscription: List<(Str, Str, Str, Str)> = [
  ("Visitor", "sign up", "welcome email", "Trial"),
  ("Trial", "add card", "card saved", "Trial"),
  ("Trial", "payment ok", "invoice sent", "Active"),
  ("Trial", "cancel", "goodbye email", "Closed"),
  ("Trial", "payment fails", "warning email", "Past due"),
  ("Active", "payment ok", "invoice sent", "Active"),
  ("Active", "payment fails", "warning email", "Past due"),
  ("Active", "pause", "pause confirmed", "Paused"),
  ("Active", "cancel", "end date shown", "Ending"),
  ("Active", "add card", "card saved", "Active"),
  ("Paused", "resume", "welcome back", "Active"),
  ("Paused", "cancel", "goodbye email", "Closed"),
  ("Past due", "payment ok", "invoice sent", "Active"),
  ("Past due", "payment fails", "access blocked", "Suspended"),
  ("Past due", "add card", "card saved", "Past due"),
  ("Past due", "cancel", "goodbye email", "Closed"),
  ("Suspended", "payment ok", "invoice sent", "Active"),
  ("Suspended", "period ends", "goodbye email", "Closed"),
  ("Ending", "resume", "welcome back", "Active"),
  ("Ending", "period ends", "goodbye email", "Closed"),
  ("Closed", "sign up", "welcome back", "Active"),
]

// A generated arrow. There are few states and labels, so that arrows often meet and agree.
pub type SmallState = Int where 0 <= it < 5
pub type SmallEvent = a | b | c
pub data Sketch { from: SmallState, event: SmallEvent, response: SmallResponse, to: SmallState }

pub table SmallResponse | words: Str {
  yes                   | "yes"
  no                    | "no"
  silent                | "no response"
  silent_in_capitals    | "No Response"
}

// Unless `with_conflicts`, a state keeps only its first arrow for each event.
pub fn sketched(sketches: [Sketch], with_conflicts: Bool) -> List<Arrow> {
  var arrows = List<Arrow>()
  for id, sketch in sketches {
    is_taken = arrows.any(arrow => arrow.from == sketch.from and arrow.event == sketch.event.name)
    if is_taken and not with_conflicts { continue }
    response = sketch.response.words
    arrows.push(Arrow { id, from: sketch.from, event: sketch.event.name, response, to: sketch.to })
  }

  arrows
}

// What a tester sees on sending an event to a sketched machine, if anything, and the next state.
pub fn observe(arrows: [Arrow], state: Int, event: Str) -> (Text?, Int) {
  taken = arrows.first_where(arrow => arrow.from == state and arrow.event == event)
    else return (none, state)
  if taken.response.lower_ascii() == "no response" { return (none, taken.to) }
  (taken.response, taken.to)
}

// The states that can be reached, found the slow and obvious way.
pub fn flood(arrows: [Arrow], start: Int) -> Set<Int> {
  var reached = Set.of([start])
  for _ in arrows {
    for arrow in arrows {
      if reached.has(arrow.from) { reached.add(arrow.to) }
    }
  }

  reached
}

// The fewest arrows that lead from `start` to `goal`, which has to be reachable.
pub fn distance(arrows: [Arrow], start: Int, goal: Int) -> Int {
  var ends = Set.of([start]), count = 0
  while not ends.has(goal) {
    ends = Set.of(arrows.filter(arrow => ends.has(arrow.from)).map(arrow => arrow.to))
    count += 1
  }

  count
}

// The first version of the page accepted all of these, and took each for a different name.
pub const odd_labels: List<Text> = [
  "a b",
  "A\u{a0}b",
  "a \u{3000}b",
  "a b (another)",
  "\u{200b}",
  "\u{200e}",
  "a\u{ad} b",
  "(blank)",
  "c",
]

pub type OddLabel = Int where 0 <= it < 9
