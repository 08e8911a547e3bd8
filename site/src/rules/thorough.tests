import random
import ./diagram { Diagram }
import ./examples { Example }
import ./findings { ignored }
import ./samples {
  Sketch, SmallEvent, SmallState, arrows_of, diagram_of, flood, observe, ring, sketched,
  subscription, with_all_ignored,
}

fn suite_of(diagram: Diagram, max_steps: Size) -> Suite {
  start = diagram.start else panic("the diagram has a state")
  :ready(suite) =
    plan_thorough(diagram.arrows, ignored(diagram), start, max_steps) else panic("it's ready")
  suite
}

fn Suite.tally(self) -> Text { "{@caught.size} of {@caught.size + @missed.size}" }
fn Suite.step_count(self) -> Int { @scripts.sum(script => script.size) }

test "as many wrong turns are caught at one length as at another" {
  max_steps = each(3, 8, 200)
  expect suite_of(Example.turnstile.diagram(), max_steps).tally() == "4 of 4"
  expect suite_of(Example.order.diagram(), max_steps).tally() == "394 of 427"
  expect suite_of(diagram_of(subscription), max_steps).tally() == "147 of 147"
  expect suite_of(with_all_ignored(diagram_of(subscription)), max_steps).tally() == "448 of 448"
  expect suite_of(ring(30), max_steps).tally() == "870 of 870"
}

// The fewest steps aren't promised, but these totals are, so that a tester can get through them.
test "the subscription takes at most 100 steps, or 400 with all else ignored, or 350 at Long" {
  expect suite_of(diagram_of(subscription), 8).step_count() <= 100
  expect suite_of(with_all_ignored(diagram_of(subscription)), 8).step_count() <= 400
  expect suite_of(with_all_ignored(diagram_of(subscription)), 200).step_count() <= 350
}

test "the limit is 30 states that can be reached, and 20 events on any arrows" {
  expect plan_thorough(ring(31).arrows, [], 1, 8) is :too_large
  var arrows = ring(30).arrows
  for n in 100..119 {
    arrows.push(Arrow { id: n, from: n, event: "event {n}", response: "ok", to: n + 1 })
  }

  expect plan_thorough(arrows, [], 1, 8) is :ready(_)
  arrows.push(Arrow { id: 200, from: 200, event: "one more", response: "ok", to: 1 })
  expect plan_thorough(arrows, [], 1, 8) is :too_large
}

test "a conflict blocks the scripts only if it can be reached" {
  arrows = arrows_of([(1, "go", "-", 2), (2, "x", "yes", 3), (2, "x", "no", 3), (3, "y", "-", 3)])
  expect plan_thorough(arrows, [], 1, 8) == :blocked([arrows[0], arrows[1]])
  expect plan_thorough(arrows, [], 3, 8) is :ready(_)
}

// A slow model of the rules under "Thorough scripts" in README.md. It starts in state 0, and shares
// no code with the planner.
data Model { arrows: List<Arrow>, marks: List<Trigger> }

// Something for a script to do: to send an event in a state, or to catch it leading to `wrong`.
data Duty { from: Int, event: Text, wrong: Int? }

fn Model.sendable(self, state: Int) -> List<Text> {
  Set.of(@arrows.map(arrow => arrow.event))
    .keys()
    .filter(
      event => @arrows.any(arrow => arrow.from == state and arrow.event == event)
        or @marks.has(Trigger { state, event })
    )
}

fn Model.duties(self) -> List<Duty> {
  reached = flood(@arrows, 0)
  var duties = List<Duty>()
  for from in reached {
    for event in @sendable(from) {
      duties.push(Duty { from, event, wrong: none })
      for wrong in reached {
        if wrong != observe(@arrows, from, event).1 { duties.push(Duty { from, event, wrong }) }
      }
    }
  }

  duties
}

// Where the diagram and the feature are after one more event. It's none once the duty is done.
fn Model.send(self, duty: Duty, states: (Int, Int), event: Str) -> (Int, Int)? {
  (expected, actual) = (observe(@arrows, states.0, event), observe(@arrows, states.1, event))
  if expected.0 != actual.0 { return none }
  (
    expected.1,
    if states.1 == duty.from and event == duty.event { try duty.wrong } else { actual.1 },
  )
}

fn Model.is_done_by(self, duty: Duty, script: Script) -> Bool {
  var states = (0, 0)
  for step in script { states = @send(duty, states, step.event) else return true }
  false
}

// Tries all the scripts of each length together, until they lead nowhere new.
fn Model.fewest_steps(self, duty: Duty) -> Int? {
  var ends = Set.of([(0, 0)]), steps = 0
  loop {
    steps += 1
    before = ends.keys()
    for states in before {
      for event in @sendable(states.0) { ends.add(@send(duty, states, event) else return steps) }
    }

    if ends.size == before.size { return none }
  }
}

fn Model.expect_replay(self, script: Script) {
  var state = 0
  for step in script {
    taken = @arrows.first_where(arrow => arrow.from == state and arrow.event == step.event)
    expect step.from == state and @sendable(state).has(step.event) and step.arrow == taken?.id
    expect step.response == (taken?.response else "no response")
    state = taken?.to else state
    expect step.to == state
  }
}

fn Model.expect_agreement(self, max_steps: Size) {
  :ready(suite) =
    plan_thorough(@arrows, @marks, 0, max_steps) else panic("it's small, with no conflict")
  for script in suite.scripts { @expect_replay(script) }
  var caught = Set<WrongTurn>(), missed = Set<WrongTurn>(), needed = Set<Int>()
  for duty in @duties() {
    doers = List
      .filled_by(suite.scripts.size, at => at)
      .filter(at => @is_done_by(duty, suite.scripts[at]))
    fewest = @fewest_steps(duty)
    expect doers.is_empty() == (fewest is none)
    if doers is [only]
        and fewest is some(steps)
        and suite.scripts[only].size <= max(max_steps, steps) {
      needed.add(only)
    }

    right = observe(@arrows, duty.from, duty.event).1
    turn = WrongTurn { from: duty.from, event: duty.event, right, wrong: duty.wrong else continue }
    if doers.is_empty() { missed.add(turn) } else { caught.add(turn) }
  }

  expect suite.caught == caught and suite.missed == missed

  // Each script alone does something, and goes over the limit only as far as that needs.
  expect needed.size == suite.scripts.size
}

type Limit = Int where 0 <= it <= 12

test "scripts agree with the model on any small diagram" (
  sketches: List<Sketch>,
  marks: List<(SmallState, SmallEvent)>,
  limit: Limit,
) {
  Model {
    arrows: sketched(sketches, false),
    marks: marks.map(((state, event)) => Trigger { state, event: event.name }),
  }.expect_agreement(limit)
}

// Every state can be reached, and most responses are the same, so states are hard to tell apart.
fn tangle(seed: u32, state_count: Int, event_count: Int) -> Model {
  var dice = random.new(seed), model = Model { arrows: [], marks: [] }
  for from in 0..state_count {
    for column in 0..event_count {
      (event, kind) = ("e{column}", dice.below(4))
      response = ["ok", "ok", "ok", "ok", "no response", "rare"][dice.below(6)]
      to = if column == 0 { (from + 1) % state_count } else { dice.below(state_count) }
      if column == 0 or kind < 2 {
        model.arrows.push(Arrow { id: model.arrows.size, from, event, response, to })
      } else if kind == 2 {
        model.marks.push(Trigger { state: from, event })
      }
    }
  }

  model
}

test "scripts agree with the model where states are hard to tell apart" (seed: u32) {
  set_time_limit(120s)
  tangle(seed, 7, 3).expect_agreement(each(3, 8, 200))
}
