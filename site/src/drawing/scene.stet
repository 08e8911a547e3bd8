// Works out where each box, arrow and label of a diagram is drawn.
import ../rules/diagram { Diagram }
import ../rules/machine { Arrow, ArrowId, StateId }
import ./geometry { Curve, Frame, Point, frame_around }
import ./lettering { Font, lines_of }
import ./tags { tag_room }

// How far to its side an arrow may bow, and where a loop's label may go, with the best first.
const bows = [0.0, 34.0, -34.0, 68.0, -68.0, 110.0, -110.0, 160.0, -160.0]

const loop_places = [
  (0.0, -88.0), (0.0, 88.0), (120.0, -84.0), (120.0, 84.0), (-120.0, -84.0), (-120.0, 84.0),
  (190.0, 0.0), (-190.0, 0.0),
]

// The space round a label and round its tag, and how much more a box needs for its arrowheads.
const clearance = 12.0
const head_room = 6.0

// The ways that a label can slide to find room, and how much farther than it has to it may go, for
// a less crowded course.
const directions = List.filled_by(24, turn => Point.at_angle(F64(turn) * 15.0))
const max_extra_slide = 160.0

// The ways that a note can go from its box, with the best first, and the room that it leaves.
const note_angles = [-90.0, 90.0, -45.0, 45.0, -135.0, 135.0, 0.0, 180.0]
const note_gap = 6.0

pub data Node { key id: StateId, name: Text, frame: Frame }
pub data Link { key id: ArrowId, arrow: Arrow, curve: Curve, label: Frame, bend: Point }
pub data Scene { nodes: List<Node>, links: List<Link> }

// A box or a label, which can be selected and moved.
pub type Piece = state(StateId) | arrow(ArrowId)

// `position` is what a move changes, which is a box's center or a label's bend.
pub data Place { position: Point, frame: Frame }

// Each arrow that hasn't been bent by hand takes a course that leaves its label clear, and that
// least crowds what's there so far.
pub fn Scene.new(diagram: Diagram) -> Scene {
  claim every link in result.links { diagram.bends.has(link.id) or result.leaves_clear(link) }

  nodes = diagram.states.map((id, state) => Node {
    id,
    name: state.name,
    frame: box_for(state.name, Point.of(state.at)),
  })

  frames = Map.of(nodes, node => (node.id, node.frame))
  var scene = Scene { nodes, links: [] }

  // Labels that were placed by hand go first, so that all the others keep clear of them.
  for arrow in diagram.arrows {
    invariant every link in scene.links { diagram.bends.has(link.id) }

    bend = diagram.bends.get(arrow.id) else continue
    (from, to) = (frames[arrow.from], frames[arrow.to])
    label = unbent_label(arrow, from, to).moved(Point.of(bend))
    scene.links.push(link_through(arrow, from, to, label).trimmed(from, to))
  }

  // A label may come right up to the start's marker, but shouldn't hide it.
  var trimmings = List<Frame>()
  if diagram.start is some(start) {
    trimmings.push(start_marker(frames[start]).padded(-clearance))
  }

  // Loops have the most choice, so they go last.
  arrows = diagram.arrows.sorted_by(arrow => arrow.from == arrow.to)
  for arrow in arrows {
    invariant every link in scene.links { diagram.bends.has(link.id) or scene.leaves_clear(link) }

    if diagram.bends.has(arrow.id) { continue }
    (from, to) = (frames[arrow.from], frames[arrow.to])
    scene.links.push(
      scene.clear_link(arrow, from, to, usual_bends(arrow, arrows, from, to), trimmings)
    )
  }

  // Moving a label by hand mustn't change its turn for the Tab key.
  turns = Map.of(List.filled_by(arrows.size, at => at), at => (arrows[at].id, at))
  scene.links.sort_by(link => turns[link.id])
  scene
}

// Whether this link's label, and the room for its tag, are well clear of every box with its
// arrowheads, and of every other label with its tag.
pub spec fn Scene.leaves_clear(self, link: Link) -> Bool {
  (every node in @nodes { is_clear_of(link.label, node.frame.padded(head_room)) })
    and every other in @links {
      other.id == link.id
        or (is_clear_of(link.label, other.label) and is_clear_of(link.label, tag_room(other.label)))
    }
}

spec fn is_clear_of(label: Frame, other: Frame) -> Bool {
  not label.is_within(clearance, other) and not tag_room(label).is_within(clearance, other)
}

pub fn Scene.node(self, id: StateId) -> Node? { @nodes.first_where(node => node.id == id) }
pub fn Scene.link(self, id: ArrowId) -> Link? { @links.first_where(link => link.id == id) }

pub fn Scene.place_of(self, piece: Piece) -> Place? {
  match piece {
    :state(id) => @node(id).map(node => Place { position: node.frame.center, frame: node.frame })
    :arrow(id) => @link(id).map(link => Place { position: link.bend, frame: link.label })
  }
}

// The topmost box that's at this point, or very near it.
pub fn Scene.node_at(self, point: Point) -> Node? {
  @nodes.last_where(node => node.frame.padded(10.0).has(point))
}

// It's a little wider than the boxes and labels, to leave room for the start's marker.
pub fn Scene.bounds(self) -> Frame? {
  frame = try frame_around(@frames())
  Frame { ..frame, width: frame.width + 80.0 }
}

// The nearest place to `wanted` where a new box would have room.
pub fn Scene.free_place(self, wanted: Point) -> Point {
  taken = @frames()
  places = List.filled_by(15 * 15, cell => wanted.plus(Point {
    x: F64(cell % 15 - 7) * 160.0,
    y: F64(7 - cell / 15) * 100.0,
  }))

  free = places.filter(center => not taken.any(frame => frame.overlaps(Frame {
    center,
    width: 380.0,
    height: 250.0,
  })))

  free.min_by(place => place.minus(wanted).length()) else wanted
}

// A place beside a box for a note, which is set like a label. It's only there for one step of a
// replay, so it would rather cover a label than stray from its box.
pub fn Scene.note_beside(self, box: Frame, event: Str, remark: Str) -> Frame {
  claim every link in @links { not result.is_within(note_gap, link.curve.head_frame()) }

  blocked = @links.map(link => link.curve.head_frame()) + @nodes.map(node => node.frame)
  note = label_at(box.center, event, remark)
  var places = List<Frame>()
  for angle in note_angles {
    invariant every place in places { place.is_clear(note_gap, blocked) }

    places.push(note.slid_clear(Point.at_angle(angle), note_gap, blocked))
  }

  best = places.sorted_by(place => @links.sum(link => link.hidden_by(place)))[0]
  prove every at, link in @links {
    identical(blocked[at], link.curve.head_frame()) and not best.is_within(note_gap, blocked[at])
  }

  best
}

// Covering a label is worse than covering a line.
fn Link.hidden_by(self, note: Frame) -> Int {
  if @label.overlaps(note) { return 3 }
  if note.overlaps(@curve.span()) and @curve.points().any(point => note.has(point)) { 1 } else { 0 }
}

fn Scene.frames(self) -> List<Frame> {
  @nodes.map(node => node.frame) + @links.map(link => link.label)
}

fn Scene.clear_link(
  self,
  arrow: Arrow,
  from: Frame,
  to: Frame,
  bends: [Point],
  trimmings: [Frame],
) -> Link {
  claim @leaves_clear(result)

  blocked = @nodes.map(node => node.frame.padded(head_room))
    + @links.map(link => link.label)
    + @links.map(link => tag_room(link.label))
    + trimmings
  labels = clear_places(unbent_label(arrow, from, to), bends, blocked)
  best = labels[@least_crowded(labels.map(label => link_through(arrow, from, to, label)))]
  prove every at in 0..blocked.size { is_clear_of(best, blocked[at]) }
  link_through(arrow, from, to, best).trimmed(from, to)
}

// Some places where a label would be clear of all that's blocked, with the best first. If none of
// the usual ones is, it slides out in each direction, and the nearer places are kept.
fn clear_places(label: Frame, bends: [Point], blocked: [Frame]) -> List<Frame> {
  claim every place in result { has_room(place, blocked) }

  usual = bends.map(bend => label.moved(bend)).filter(place => has_room(place, blocked))
  if not usual.is_empty() { return usual }
  var slid = List<Frame>()
  for direction in directions {
    // Each slide ends in the clear, so any of them may be kept.
    invariant every place in slid { has_room(place, blocked) }

    slid.push(slid_to_room(label, direction, blocked))
  }

  slid.sort_by(place => place.distance_to(label))
  limit = slid[0].distance_to(label) + max_extra_slide
  slid.filter(place => place.distance_to(label) <= limit)
}

fn has_room(label: Frame, blocked: [Frame]) -> Bool {
  label.is_clear(clearance, blocked) and tag_room(label).is_clear(clearance, blocked)
}

// The label and its tag take turns to slide, and each pulls the other along.
fn slid_to_room(label: Frame, direction: Point, blocked: [Frame]) -> Frame {
  claim has_room(result, blocked)

  var place = label
  loop {
    place = place.slid_clear(direction, clearance, blocked)
    room = tag_room(place)
    if room.is_clear(clearance, blocked) { return place }
    place = place.moved(room.slid_clear(direction, clearance, blocked).center.minus(room.center))
  }
}

fn Scene.least_crowded(self, courses: [Link]) -> Int {
  var best = 0, least = Int.max_value()
  for at, course in courses {
    crowding = @crowding(course)
    if crowding < least { (best, least) = (at, crowding) }
    if least == 0 { break }
  }

  best
}

// A line through a box is worse than a line behind a label.
fn Scene.crowding(self, link: Link) -> Int {
  points = link.curve.points()

  // This runs at each step of a drag, so it passes over whatever is nowhere near the curve.
  span = link.curve.span().padded(11.0)
  var total = 0
  for node in @nodes {
    if not span.overlaps(node.frame) { continue }
    is_an_end = node.id == link.arrow.from or node.id == link.arrow.to
    frame = node.frame.padded(10.0)
    if not is_an_end and points.any(point => frame.has(point)) { total += 3 }
  }

  for other in @links {
    if span.overlaps(other.label) and points.any(point => other.label.has(point)) { total += 1 }
  }

  total
}

fn usual_bends(arrow: Arrow, arrows: [Arrow], from: Frame, to: Frame) -> List<Point> {
  if arrow.from == arrow.to { return loop_places.map(((x, y)) => Point { x, y }) }

  // Arrows that join the same two states look best if they all bow.
  is_alone = arrows.count(
    other => (other.from, other.to) == (arrow.from, arrow.to)
      or (other.to, other.from) == (arrow.from, arrow.to)
  ) == 1

  // The label goes midway between the boxes' edges, so it's farther from the wider one's middle.
  ahead = to.center.minus(from.center).unit()
  midway = ahead.times((from.reach(ahead) - to.reach(ahead)) / 2.0)
  bows[if is_alone { 0 } else { 1 }..].map(bow => midway.plus(ahead.turned_left().times(bow)))
}

fn unbent_label(arrow: Arrow, from: Frame, to: Frame) -> Frame {
  label_at(from.center.toward(to.center, 0.5), arrow.event, arrow.response)
}

fn label_at(center: Point, event_text: Str, response_text: Str) -> Frame {
  (event, response) = (lines_of(event_text), lines_of(response_text))
  Frame {
    center,
    width: max(Font.event.width_of(event), Font.response.width_of(response)) + 20.0,
    height: Font.event.height_of(event) + Font.response.height_of(response) + 8.0,
  }
}

// A curve between the middles of two boxes, by way of the middle of its label.
fn link_through(arrow: Arrow, from: Frame, to: Frame, label: Frame) -> Link {
  bend = label.center.minus(from.center.toward(to.center, 0.5))

  // The middle of a cubic moves three quarters as far as the points that pull it.
  pull = bend.times(4.0 / 3.0)
  spread = bend.unit().turned_left().times(if arrow.from == arrow.to { 110.0 } else { 0.0 })
  curve = Curve {
    from: from.center,
    first_pull: from.center.toward(to.center, 1.0 / 3.0).plus(pull).plus(spread),
    second_pull: from.center.toward(to.center, 2.0 / 3.0).plus(pull).minus(spread),
    to: to.center,
  }

  Link { id: arrow.id, arrow, curve, label, bend }
}

// Stops the curve at the edges of its boxes, leaving room for its head.
fn Link.trimmed(self, from: Frame, to: Frame) -> Link {
  Link { ..self, curve: @curve.between(from, to.padded(6.0)) }
}

fn box_for(name: Str, center: Point) -> Frame {
  lines = lines_of(name)
  width = max(Font.state.width_of(lines) + 36.0, 110.0)
  Frame { center, width, height: Font.state.height_of(lines) + 31.0 }
}

fn start_marker(box: Frame) -> Frame {
  Frame { center: Point { x: box.left() - 20.0, y: box.center.y }, width: 40.0, height: 14.0 }
}
