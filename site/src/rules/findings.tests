import ./diagram { Spot }
import ./examples { Example }
import ./planner { plan }
import ./samples { Sketch, arrows_of, sketched }

fn described(diagram: Diagram, found: [Trigger]) -> List<Text> {
  found.map(trigger => "{diagram.name_of(trigger.state)}: {trigger.event}")
}

test "the order has three flagged events and two pairs of alike states" {
  order = Example.order.diagram()
  expect described(order, flagged(order)) == ["Paid: pay", "Shipped: cancel", "Shipped: send back"]
  expect conflicts(order.arrows).is_empty() and unreachable(order).is_empty()
  expect alike_groups(order.arrows, order.states.keys()) == [[2, 3], [7, 8]]
}

test "the sign-in has one conflict, listed once, and a state that's cut off" {
  sign_in = Example.sign_in.diagram()
  expect described(sign_in, conflicts(sign_in.arrows)) == ["Two strikes: bad password"]
  expect unreachable(sign_in).map(state => sign_in.name_of(state)) == ["Suspended"]
}

test "nothing is flagged in the turnstile, or in an empty diagram" {
  diagram = each(Example.turnstile.diagram(), Diagram())
  expect flagged(diagram).is_empty() and conflicts(diagram.arrows).is_empty()
  expect unreachable(diagram).is_empty()
  expect alike_groups(diagram.arrows, diagram.states.keys()).is_empty()
}

test "two states share a group exactly when they're alike" (
  sketches: List<Sketch>,
  with_conflicts: Bool,
) {
  arrows = sketched(sketches, with_conflicts)
  groups = alike_groups(arrows, [0, 1, 2, 3, 4])
  for b in 0..5 {
    for a in 0..b {
      expect groups.any(group => group.has(a) and group.has(b)) == (compare(arrows, a, b) is :alike)
    }
  }
}

// A ring in which every `period`th state responds differently.
fn counter(size: Int, period: Int) -> List<Arrow> {
  arrows_of(List.filled_by(size, n => n).flat_map(n => [
    (n, "next", if (n + 1) % period == 0 { "wraps" } else { "ok" }, (n + 1) % size),
    (n, "back", "ok", (n + size - 1) % size),
  ]))
}

test "a long counter's states are sorted out in good time" {
  expect alike_groups(counter(300, 300), List.filled_by(300, n => n)).is_empty()
}

test "a large diagram is analyzed in good time, however many states are alike or in doubt" {
  (period, has_conflict) = (each(1, 100, 200), each(false, true))
  var arrows = counter(200, period)
  if has_conflict {
    for n in 0..200 {
      arrows.push(Arrow { id: 1000 + n, from: n, event: "quit", response: "bye", to: 200 })
    }

    for n in 0..2 {
      arrows.push(Arrow { id: 2000 + n, from: 200, event: "wake", response: "hi", to: n })
    }
  }

  expected = if has_conflict or period == 200 {
    List<List<Int>>()
  } else {
    List.filled_by(period, first => List.filled_by(200 / period, lap => first + lap * period))
  }

  expect alike_groups(arrows, List.filled_by(201, n => n)) == expected
  expect conflicts(arrows).is_empty() != has_conflict
  expect (plan(arrows, 0, 8) is :blocked(_)) == has_conflict
}

test "silent arrows that lead to no response are like no arrows at all" {
  arrows = arrows_of([
    (1, "wait", "no response", 2),
    (2, "poke", "NO RESPONSE", 3),
    (4, "wait", "no response", 5),
    (5, "poke", "ouch", 3),
  ])

  expect alike_groups(arrows, [1, 2, 3, 4, 5]) == [[1, 2, 3]]
}

test "an ignored event is spelled as its arrow is, and isn't listed while it has no arrow" {
  var diagram = Diagram()
  for name in ["Open", "Paid"] { _ = diagram.add_state(name, Spot { x: 0, y: 0 }) }
  pay = diagram.connect("Open", "pay", "receipt", "Paid")
  diagram.set_ignored(2, "PAY", true)
  diagram.set_ignored(2, "refund", true)
  expect ignored(diagram) == [Trigger { state: 2, event: "pay" }]
  diagram.remove_arrow(pay)
  expect ignored(diagram).is_empty()
}
