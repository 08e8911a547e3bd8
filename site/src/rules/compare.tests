import ./samples { Sketch, SmallEvent, SmallState, arrows_of, observe, sketched }

test "a difference may take several events to show" {
  arrows =
    arrows_of([(1, "go", "ok", 3), (2, "go", "ok", 4), (3, "ask", "yes", 3), (4, "ask", "no", 4)])
  expect compare(arrows, 1, 2) == :different(["go", "ask"])
}

test "responding to an event differs from not handling it" {
  arrows = arrows_of([(2, "poke", "ouch", 2)])
  expect compare(arrows, 1, 2) == :different(["poke"])
  expect compare(arrows, 1, 3) == :alike
}

test "cycles of different lengths can be alike" {
  arrows = arrows_of([(1, "tick", "tock", 1), (2, "tick", "tock", 3), (3, "tick", "tock", 2)])
  expect compare(arrows, 1, 2) == :alike
}

test "a conflict is no evidence either way, but doesn't hide a difference elsewhere" {
  var arrows = arrows_of([(1, "ask", "yes", 1), (1, "ask", "no", 1), (2, "ask", "yes", 2)])
  expect compare(arrows, 1, 2) == :unclear
  arrows.push(Arrow { id: 9, from: 2, event: "wave", response: "hi", to: 2 })
  expect compare(arrows, 1, 2) == :different(["wave"])
}

// The textbook's table filling, which gives the fewest events that tell each pair apart.
fn fewest_events(arrows: [Arrow]) -> Map<(Int, Int), Int> {
  var fewest = Map<(Int, Int), Int>()
  for round in 1..=5 {
    for cell in 0..25 {
      (a, b) = (cell / 5, cell % 5)
      for event in SmallEvent.all {
        (from_a, after_a) = observe(arrows, a, event.name)
        (from_b, after_b) = observe(arrows, b, event.name)
        onward = fewest.get((after_a, after_b)) else round
        is_apart = from_a != from_b or onward < round
        if is_apart and not fewest.has((a, b)) { fewest[(a, b)] = round }
      }
    }
  }

  fewest
}

test "it agrees with table filling, and uses the fewest events" (
  sketches: List<Sketch>,
  a: SmallState,
  b: SmallState,
) {
  arrows = sketched(sketches, false)
  if fewest_events(arrows).get((a, b)) is some(count) {
    expect compare(arrows, a, b) is :different(events) and events.size == count
  } else {
    expect compare(arrows, a, b) == :alike
  }
}
