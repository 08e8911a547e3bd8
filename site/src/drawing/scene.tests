import random
import ../rules/diagram { Spot }
import ../rules/examples { Example }
import ./tags { StepNumber, steps_on_label }

fn in_a_row(names: [Str]) -> Diagram {
  var diagram = Diagram()
  for at, name in names { _ = diagram.add_state(name, Spot { x: i32(at * 300), y: 0 }) }
  diagram
}

fn has_overlap(scene: Scene) -> Bool {
  frames = scene.frames()
  frames.any(frame => frames.count(other => other.overlaps(frame)) > 1)
}

test "in the examples, each arrow runs from one box's edge to the other's, and nothing overlaps" {
  scene = Scene(each(Example.order, Example.sign_in, Example.turnstile).diagram())
  expect not has_overlap(scene)
  for link in scene.links {
    expect scene.node_at(link.curve.from)?.id == link.arrow.from
    expect scene.node_at(link.curve.to)?.id == link.arrow.to
    expect not scene.nodes.any(node => node.frame.has(link.curve.to))
  }
}

test "an arrow that has room goes straight" {
  for link in Scene(Example.order.diagram()).links {
    detour = link.curve.from.toward(link.curve.to, 0.5).minus(link.label.center).length()
    expect link.arrow.from == link.arrow.to or detour < 8.0
  }
}

test "an arrow goes round a box that's in its way" {
  var diagram = in_a_row(["A", "B", "C"])
  diagram.connect("A", "skip", "ok", "C")
  expect Scene(diagram).links[0].bend.y.abs() > 50.0
}

test "loops and parallel arrows each get a place of their own" {
  var diagram = in_a_row(["A", "B"])
  for event in ["one", "two", "three"] {
    diagram.connect("A", event, "ok", "A")
    diagram.connect("B", event, "ok", "A")
  }

  expect not has_overlap(Scene(diagram))
}

test "a label stays where it was dragged" {
  var diagram = in_a_row(["A", "B"])
  id = diagram.connect("A", "go", "ok", "B")
  diagram.bend_arrow(id, Spot { x: 10, y: 90 })
  expect Scene(diagram).links[0].label.center.snapped(1.0) == Spot { x: 160, y: 90 }
}

test "dragging a label doesn't change the order that Tab goes in" {
  var diagram = Example.order.diagram()
  before = Scene(diagram).links.map(link => link.id)
  diagram.bend_arrow(9, Spot { x: 10, y: 90 })
  expect Scene(diagram).links.map(link => link.id) == before
}

test "labels find room even at the very edge of the paper" {
  var diagram = Diagram()
  _ = diagram.add_state("A", Spot { x: i32.max_value(), y: i32.min_value() })
  for n in 0..60 { diagram.connect("A", "event {n}", "ok", "A") }
  expect not has_overlap(Scene(diagram))
}

test "an arrow between boxes in the same place can still be drawn" {
  var diagram = in_a_row(["A", "B"])
  diagram.move_state(2, Spot { x: 0, y: 0 })
  diagram.connect("A", "go", "ok", "B")
  curve = Scene(diagram).links[0].curve
  expect not "{curve.svg()} {curve.arrowhead()}".lower_ascii().contains("nan")
}

// The boxes are scattered over a square, whose side is this many pixels.
table Spread | side: Int {
  piled      | 1
  cramped    | 500
  ordinary   | 1500
  vast       | 20_000
}

type Busy = Int where 1 <= it <= 20
type Wordiness = Int where 1 <= it <= 20

// A diagram of 20 states and 60 arrows. The arrows all join the first `busy` states, and a fifth of
// their labels have been placed by hand.
data Crowd { seed: u32, spread: Spread, busy: Busy, most_words: Wordiness }

fn Crowd.diagram(self) -> Diagram {
  var diagram = Diagram(), dice = random.new(@seed)
  for n in 0..20 {
    at = Spot { x: i32(dice.below(@spread.side)), y: i32(dice.below(@spread.side)) }
    _ = diagram.add_state("{"name ".repeat(dice.below(@most_words))}{n}", at)
  }

  for _ in 0..60 {
    id = diagram.connect(
      diagram.name_of(1 + dice.below(@busy)),
      "send ".repeat(1 + dice.below(@most_words)),
      "seen ".repeat(1 + dice.below(@most_words)),
      diagram.name_of(1 + dice.below(@busy)),
    )

    bend = Spot { x: i32(dice.below(400) - 200), y: i32(dice.below(400) - 200) }
    if dice.below(5) == 0 { diagram.bend_arrow(id, bend) }
  }

  diagram
}

fn halfway(diagram: Diagram, arrow: Arrow) -> Point {
  Point.of(diagram.states[arrow.from].at).toward(Point.of(diagram.states[arrow.to].at), 0.5)
}

// This doesn't use `overlaps`, which the claim shares with the code.
fn are_apart(a: Frame, b: Frame) -> Bool {
  a.right() <= b.left() or b.right() <= a.left() or a.bottom() <= b.top() or b.bottom() <= a.top()
}

test "in a crowd, what was placed by hand stays put, and no other label overlaps anything" (
  crowd: Crowd,
) {
  diagram = crowd.diagram()
  scene = Scene(diagram)
  expect scene.nodes.map(node => node.frame.center.snapped(1.0))
    == diagram.states.values().map(state => state.at)
  expect scene.links.map(link => link.id).sorted() == diagram.arrows.map(arrow => arrow.id)
  frames = scene.frames()
  for link in scene.links {
    if diagram.bends.get(link.id) is some(bend) {
      expect link.label.center.minus(halfway(diagram, link.arrow)).snapped(1.0) == bend
    } else {
      expect frames.count(frame => not are_apart(frame, link.label)) == 1
    }
  }
}

test "in a crowd, each label is on its arrow, and is far from its states only for lack of room" (
  crowd: Crowd,
) {
  diagram = crowd.diagram()
  scene = Scene(diagram)
  frames = scene.frames()
  for link in scene.links {
    if diagram.bends.has(link.id) { continue }
    expect passes_through(link.curve, link.label)
    middle = halfway(diagram, link.arrow)
    distance = link.label.center.minus(middle).length()
    expect not has_room_within(distance - 250.0, middle, link.label.padded(80.0), frames)
  }
}

fn passes_through(curve: Curve, frame: Frame) -> Bool {
  for step in 0..=1000 {
    if frame.has(curve.at(F64(step) / 1000.0)) { return true }
  }

  false
}

// Tries `wanted` at evenly spaced points that are within `radius` of `middle`.
fn has_room_within(radius: F64, middle: Point, wanted: Frame, frames: [Frame]) -> Bool {
  for cell in 0..21 * 21 {
    offset = Point { x: F64(cell % 21 - 10), y: F64(cell / 21 - 10) }.times(radius / 10.0)
    tried = Frame { ..wanted, center: middle.plus(offset) }
    if offset.length() <= radius and frames.all(frame => are_apart(frame, tried)) { return true }
  }

  false
}

test "in a crowd, a note covers no box, and no corner of an arrowhead" (crowd: Crowd) {
  scene = Scene(crowd.diagram())
  note = scene.note_beside(scene.nodes[0].frame, "send ".repeat(crowd.most_words), "ignored")
  expect scene.nodes.all(node => are_apart(node.frame, note))
  for link in scene.links {
    for corner in head_corners(link) { expect not note.has(corner) }
  }
}

fn head_corners(link: Link) -> List<Point> {
  numbers = link.curve.arrowhead().words().list().filter_map(word => word.to_float())
  expect numbers.size == 6
  numbers.chunks(2).map(corner => Point { x: corner[0], y: corner[1] })
}

// A highlighted head's outline adds up to 2 pixels.
fn drawn_head(link: Link) -> Frame {
  frame_around(head_corners(link).map(center => Frame { center, width: 4.0, height: 4.0 }))
    else panic("a head has corners")
}

const tried_steps: List<List<Int>> = [[3], [1, 2, 8], [197, 198, 199, 200]]

test "in a crowd, a placed label's numbers are on its edge, and cover no arrowhead and no words" (
  crowd: Crowd,
) {
  diagram = crowd.diagram()
  scene = Scene(diagram)
  heads = scene.links.map(drawn_head)
  for link in scene.links {
    if diagram.bends.has(link.id) { continue }
    expect heads.all(head => are_apart(head, link.label))
    for numbers in tried_steps {
      steps = numbers.map(number => StepNumber { number })
      tag = steps_on_label(link.label, steps).frame
      expect heads.all(head => are_apart(head, tag.padded(1.0)))
      expect scene.nodes.all(node => are_apart(node.frame, tag))

      // A label's words are 4 pixels inside its outline.
      expect not are_apart(link.label, tag) and are_apart(link.label.padded(-4.0), tag)
      for other in scene.links {
        if other.id == link.id { continue }
        expect are_apart(other.label.padded(8.0), tag)
        expect are_apart(steps_on_label(other.label, steps).frame, tag)
      }
    }
  }
}

// The claim keeps labels and tags out of that room, and knows nothing of the heads themselves.
test "in a crowd, each arrowhead is in the room that's left round its box" (crowd: Crowd) {
  scene = Scene(crowd.diagram())
  for link in scene.links {
    box = scene.node(link.arrow.to)?.frame else panic("an arrow has a state at each end")
    expect box.padded(head_room + clearance - 1.0).holds(drawn_head(link))
  }
}
