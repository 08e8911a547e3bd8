import ../rules/diagram { Spot }
import ../rules/examples { Example }

fn in_a_row(names: [Str]) -> Diagram {
  var diagram = Diagram()
  for at, name in names { _ = diagram.add_state(name, Spot { x: i32(at * 300), y: 0 }) }
  diagram
}

fn has_overlap(scene: Scene) -> Bool {
  frames = scene.frames()
  frames.any(frame => frames.count(other => other.overlaps(frame)) > 1)
}

test "in the examples, each arrow runs from one box's edge to the other's, and nothing overlaps" {
  scene = Scene(each(Example.order, Example.sign_in, Example.turnstile).diagram())
  expect not has_overlap(scene)
  for link in scene.links {
    expect scene.node_at(link.curve.from)?.id == link.arrow.from
    expect scene.node_at(link.curve.to)?.id == link.arrow.to
    expect not scene.nodes.any(node => node.frame.has(link.curve.to))
  }
}

test "an arrow that has room goes straight" {
  for link in Scene(Example.order.diagram()).links {
    detour = link.curve.from.toward(link.curve.to, 0.5).minus(link.label.center).length()
    expect link.arrow.from == link.arrow.to or detour < 8.0
  }
}

test "an arrow goes round a box that's in its way" {
  var diagram = in_a_row(["A", "B", "C"])
  diagram.connect("A", "skip", "ok", "C")
  expect Scene(diagram).links[0].bend.y.abs() > 50.0
}

test "loops and parallel arrows each get a place of their own" {
  var diagram = in_a_row(["A", "B"])
  for event in ["one", "two", "three"] {
    diagram.connect("A", event, "ok", "A")
    diagram.connect("B", event, "ok", "A")
  }

  expect not has_overlap(Scene(diagram))
}

test "a label stays where it was dragged" {
  var diagram = in_a_row(["A", "B"])
  id = diagram.connect("A", "go", "ok", "B")
  diagram.bend_arrow(id, Spot { x: 10, y: 90 })
  expect Scene(diagram).links[0].label.center.snapped(1.0) == Spot { x: 160, y: 90 }
}

test "an arrow between boxes in the same place can still be drawn" {
  var diagram = in_a_row(["A", "B"])
  diagram.move_state(2, Spot { x: 0, y: 0 })
  diagram.connect("A", "go", "ok", "B")
  curve = Scene(diagram).links[0].curve
  expect not "{curve.svg()} {curve.arrowhead()}".lower_ascii().contains("nan")
}

expect shortened("é".repeat(26)) == "é".repeat(26)
expect shortened("é".repeat(27)) == "é".repeat(25) + "…"
