// Works out where each box, arrow and label of a diagram is drawn.
import ../rules/diagram { Diagram }
import ../rules/machine { Arrow, ArrowId, StateId }
import ./geometry { Curve, Frame, Point, frame_around }

const max_shown_chars = 26

// How far to its side an arrow may bow, and where a loop's label may go, with the best first.
const bows = [0.0, 34.0, -34.0, 68.0, -68.0, 110.0, -110.0, 160.0, -160.0]

const loop_places = [
  (0.0, -88.0), (0.0, 88.0), (120.0, -84.0), (120.0, 84.0), (-120.0, -84.0), (-120.0, 84.0),
  (190.0, 0.0), (-190.0, 0.0),
]

pub data Node { key id: StateId, name: Text, frame: Frame }
pub data Link { key id: ArrowId, arrow: Arrow, curve: Curve, label: Frame, bend: Point }
pub data Scene { nodes: List<Node>, links: List<Link> }

// Each arrow that hasn't been bent by hand takes the course that least crowds what's there so far.
pub fn Scene.new(diagram: Diagram) -> Scene {
  claim every link in result.links { diagram.bends.has(link.id) or result.leaves_clear(link) }

  nodes = diagram.states.map((id, state) => Node {
    id,
    name: state.name,
    frame: box_for(state.name, Point.of(state.at)),
  })

  frames = Map.of(nodes, node => (node.id, node.frame))
  var scene = Scene { nodes, links: [] }

  // Loops have the most choice, so they go last.
  for arrow in diagram.arrows.sorted_by(arrow => arrow.from == arrow.to) {
    (from, to) = (frames[arrow.from], frames[arrow.to])
    bends = if diagram.bends.get(arrow.id) is some(bend) {
      List.filled(1, Point.of(bend))
    } else {
      possible_bends(arrow, diagram.arrows, from, to)
    }

    link = scene.least_crowded(bends.map(offset => link_through(arrow, from, to, offset)))
    scene.links.push(Link { ..link, curve: link.curve.between(from, to.padded(6.0)) })
  }

  scene
}

// Whether this link's label overlaps no box and no other label.
pub spec fn Scene.leaves_clear(self, link: Link) -> Bool {
  (every node in @nodes { not node.frame.overlaps(link.label) })
    and every other in @links { other.id == link.id or not other.label.overlaps(link.label) }
}

pub fn Scene.node(self, id: StateId) -> Node? { @nodes.first_where(node => node.id == id) }
pub fn Scene.link(self, id: ArrowId) -> Link? { @links.first_where(link => link.id == id) }

// The topmost box that's at this point, or very near it.
pub fn Scene.node_at(self, point: Point) -> Node? {
  @nodes.last_where(node => node.frame.padded(10.0).has(point))
}

// It's a little wider than the boxes and labels, to leave room for the start's marker.
pub fn Scene.bounds(self) -> Frame? {
  frame = try frame_around(@frames())
  Frame { ..frame, width: frame.width + 80.0 }
}

// The nearest place to `wanted` where a new box would have room.
pub fn Scene.free_place(self, wanted: Point) -> Point {
  taken = @frames()
  places = List.filled_by(15 * 15, cell => wanted.plus(Point {
    x: F64(cell % 15 - 7) * 160.0,
    y: F64(7 - cell / 15) * 100.0,
  }))

  free = places.filter(center => not taken.any(frame => frame.overlaps(Frame {
    center,
    width: 380.0,
    height: 250.0,
  })))

  free.min_by(place => place.minus(wanted).length()) else wanted
}

// A box or a label shows only the beginning of a long text.
pub fn shortened(text: Str) -> Text {
  if text.char_count() <= max_shown_chars { return text }
  var shown = ""
  for char in text.chars {
    if shown.char_count() == max_shown_chars - 1 { break }
    shown.push_char(char)
  }

  "{shown.trim()}…"
}

fn Scene.frames(self) -> List<Frame> {
  @nodes.map(node => node.frame) + @links.map(link => link.label)
}

fn Scene.least_crowded(self, courses: [Link]) -> Link {
  var best = 0, least = Int.max_value()
  for at, course in courses {
    crowding = @crowding(course)
    if crowding < least { (best, least) = (at, crowding) }
    if least == 0 { break }
  }

  courses[best]
}

// A hidden label is worst, then a line through a box, and then a line behind a label.
fn Scene.crowding(self, link: Link) -> Int {
  label = link.label.padded(3.0)
  points = List.filled_by(15, i => link.curve.at(F64(i + 1) / 16.0))
  var total = 0
  for node in @nodes {
    is_an_end = node.id == link.arrow.from or node.id == link.arrow.to
    frame = node.frame.padded(10.0)
    if frame.overlaps(label) { total += 8 }
    if not is_an_end and points.any(point => frame.has(point)) { total += 3 }
  }

  for other in @links {
    if other.label.overlaps(label) { total += 8 }
    if points.any(point => other.label.has(point)) { total += 1 }
  }

  total
}

fn possible_bends(arrow: Arrow, arrows: [Arrow], from: Frame, to: Frame) -> List<Point> {
  if arrow.from == arrow.to { return loop_places.map(((x, y)) => Point { x, y }) }

  // Arrows that join the same two states look best if they all bow.
  is_alone = arrows.count(
    other => (other.from, other.to) == (arrow.from, arrow.to)
      or (other.to, other.from) == (arrow.from, arrow.to)
  ) == 1

  // The label goes midway between the boxes' edges, so it's farther from the wider one's middle.
  ahead = to.center.minus(from.center).unit()
  midway = ahead.times((from.reach(ahead) - to.reach(ahead)) / 2.0)
  bows[if is_alone { 0 } else { 1 }..].map(bow => midway.plus(ahead.turned_left().times(bow)))
}

// A curve between the middles of two boxes, with its label `bend` away from halfway between them.
fn link_through(arrow: Arrow, from: Frame, to: Frame, bend: Point) -> Link {
  // The middle of a cubic moves three quarters as far as the points that pull it.
  pull = bend.times(4.0 / 3.0)
  spread = bend.unit().turned_left().times(if arrow.from == arrow.to { 110.0 } else { 0.0 })
  curve = Curve {
    from: from.center,
    first_pull: from.center.toward(to.center, 1.0 / 3.0).plus(pull).plus(spread),
    second_pull: from.center.toward(to.center, 2.0 / 3.0).plus(pull).minus(spread),
    to: to.center,
  }

  width = max(text_width(arrow.event, 13.0), text_width(arrow.response, 11.5)) + 20.0
  Link {
    id: arrow.id,
    arrow,
    curve,
    label: Frame { center: curve.at(0.5), width, height: 40.0 },
    bend,
  }
}

fn box_for(name: Str, center: Point) -> Frame {
  Frame { center, width: max(text_width(name, 15.0) + 36.0, 110.0), height: 50.0 }
}

// A generous guess, so that a scene can be worked out without a browser.
fn text_width(text: Str, font_size: F64) -> F64 {
  var ems = 0.0
  for char in shortened(text).chars {
    ems += match char {
      ' ' | 'i' | 'j' | 'l' | 't' | 'f' | 'r' | '.' | ',' => 0.4
      'm' | 'w' | 'M' | 'W' => 0.98
      'A'..='Z' => 0.76
      '!'..='\u{52f}' => 0.64
      else => 1.1
    }
  }

  ems * font_size
}
