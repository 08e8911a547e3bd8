import ./samples { Sketch, arrows_of, distance, flood, sketched }

fn events_in(result: Plan) -> List<Text> {
  :scripts(scripts) = result else return ["blocked"]
  scripts.map(script => script.map(step => step.event).join(" "))
}

const shop = arrows_of([
  (1, "add", "added", 1),
  (1, "pay", "paid", 2),
  (2, "cancel", "refunded", 3),
  (2, "ship", "sent", 4),
  (4, "deliver", "signed for", 5),
  (6, "restore", "restored", 1),
])

test "the longest story comes first, and an arrow that can't be reached is left out" {
  expect events_in(plan(shop, 1, 10)) == ["pay ship deliver", "pay cancel", "add"]
}

test "a script goes on round a cycle until it has no more room" {
  door = arrows_of([(1, "open", "-", 2), (2, "shut", "-", 1), (1, "knock", "-", 1)])
  expect events_in(plan(door, 1, 3)) == ["open shut knock"]
  expect events_in(plan(door, 1, 2)) == ["open shut", "knock"]
}

test "there are no scripts if no arrow leaves the start" {
  expect plan(shop, 5, 10) == :scripts([])
  expect plan([], 1, 10) == :scripts([])
}

test "a conflict blocks the plan only if it can be reached" {
  arrows = arrows_of([(1, "go", "-", 2), (2, "x", "yes", 3), (2, "x", "no", 3), (3, "y", "-", 3)])
  expect plan(arrows, 1, 10) == :blocked([arrows[0], arrows[1]])
  expect events_in(plan(arrows, 3, 10)) == ["y"]
}

type Limit = Int where 0 <= it <= 12

test "scripts replay, cover what a flood reaches, keep to the limit and are all needed" (
  sketches: List<Sketch>,
  limit: Limit,
) {
  arrows = sketched(sketches, false)
  :scripts(scripts) = plan(arrows, 0, limit) else panic("there's no conflict")
  reached = flood(arrows, 0)
  for arrow in arrows {
    expect scripts.any(script => script.has(arrow)) == reached.has(arrow.from)
  }

  for script in scripts {
    var state = 0
    for step in script {
      expect arrows.filter(arrow => arrow.from == state and arrow.event == step.event) == [step]
      state = step.to
    }

    shortest = distance(arrows, 0, script[script.size - 1].from) + 1
    expect script.size <= max(limit, shortest)
    expect script.any(step => scripts.count(other => other.has(step)) == 1)
  }
}
