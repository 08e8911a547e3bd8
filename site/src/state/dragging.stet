// What the pointer does on the canvas. A drag changes the diagram only when it's dropped, so one
// that's interrupted leaves nothing behind.
import extra/gestures
import ../drawing/geometry { Frame, Point }
import ../drawing/scene { Scene }
import ../rules/diagram { Diagram }
import ../rules/machine { ArrowId, StateId }
import ./camera
import ./document
import ./editor { ArrowForm, Piece, StateForm, grid }
import ./layout

// The selection's buttons reach up to 64 pixels from the canvas's foot, and a double click's second
// half may land 24 from its first. tools.css raises them by another 24.
const foot_height = 88.0

pub const handle_radius = 11.0

// A handle is the knob on a box that a new arrow is pulled out of.
pub type Grip = paper | state(StateId) | label(ArrowId) | handle(StateId)

// `from` and `to` are where the pointer went down and where it is now. `origin` is the position
// that a box had when it was picked up, or the bend that a label had.
pub data Drag { grip: Grip, from: Point, to: Point, origin: Point }

var pointers = gestures.Pointers.new()
var taps = gestures.Taps.new()
var touched = Grip.paper
var last_tap = Point { x: 0.0, y: 0.0 }
pub var drag: Drag? = none

// The piece that was pressed last, if that was at the canvas's foot. Its buttons go higher up, or
// they would come up under the pointer, and take the second half of a double click.
pub var pressed_at_foot: Piece? = none

// The diagram, with whatever is being dragged where it would be if it were dropped now.
live preview: Diagram = if @drag is some(drag) {
  steadied(moved(document.current, drag), drag)
} else {
  document.current
}

pub live drawn = if @preview == document.current { layout.at_rest } else { Scene(@preview) }

task drop_old_ids {
  restart on document.swaps

  abandon()
}

// A piece calls this as it's pressed, just before the same press reaches the canvas. The
// innermost piece is first, and wins.
pub fn touch(grip: Grip) {
  if @touched == :paper { @touched = grip }
}

pub fn press(event: PointerEvent) {
  under = replace(edit @touched, :paper)
  if event.button != 0 { return }
  @pointers.press(event)

  // A second finger turns any drag into a pinch.
  grip = if @pointers.count() > 1 { Grip.paper } else { under }
  at = camera.point_under(event.x, event.y)
  @drag = Drag { grip, from: at, to: at, origin: origin_of(grip) else at }
  if piece_of(grip) is some(piece) {
    @pressed_at_foot = if event.height - event.y < foot_height { piece } else { none }
  }
}

pub fn move(event: PointerEvent) {
  motion = @pointers.move(event) else return
  if edit @drag is some(drag) {
    if drag.grip == :paper {
      camera.follow(motion)
    } else {
      drag.to = camera.point_under(event.x, event.y)
    }
  }
}

pub fn lift(event: PointerEvent) {
  is_tap = @pointers.lift(event)
  ended = @drag.take() else return
  if is_tap { tap(ended, @taps.is_double(event)) } else { put_down(ended) }
}

pub fn cancel(event: PointerEvent) {
  @pointers.cancel(event)
  abandon()
}

pub fn abandon() { @drag = none }

fn tap(ended: Drag, is_double: Bool) {
  match ended.grip {
    :paper if is_double => editor.open(:state(StateForm { at: ended.to.snapped(grid) }))
    :paper => editor.select(none)
    :state(id) if is_double => editor.begin_editing(:state(id))
    :state(id) => editor.select(:state(id))
    :label(id) if is_double => editor.begin_editing(:arrow(id))
    :label(id) => editor.select(:arrow(id))
    // The first half of a double tap on a box's corner brings its knob up under the finger.
    :handle(id) if is_double and ended.to.minus(@last_tap).length() < 2.0 * handle_radius =>
      editor.begin_editing(:state(id))
    :handle(from) => editor.open(:arrow(ArrowForm { from }))
  }

  @last_tap = ended.to
}

fn put_down(ended: Drag) {
  if ended.grip is :handle(from) {
    to = @drawn.node_at(ended.to)?.id
    editor.open(:arrow(ArrowForm { from, to, new_at: ended.to.snapped(grid) }))
  } else {
    document.change((edit it) => it = moved(it, ended))
  }
}

fn piece_of(grip: Grip) -> Piece? {
  match grip {
    :state(id) | :handle(id) => :state(id)
    :label(id) => :arrow(id)
    :paper => none
  }
}

fn origin_of(grip: Grip) -> Point? {
  match grip {
    :state(id) => @drawn.node(id)?.frame.center
    :label(id) => @drawn.link(id)?.bend
    else => none
  }
}

fn moved(take diagram: Diagram, held: Drag) -> Diagram {
  if held.to == held.from { return diagram }
  place = held.origin.plus(held.to.minus(held.from))
  match held.grip {
    :state(id) => diagram.move_state(id, place.snapped(grid))
    :label(id) => diagram.bend_arrow(id, place.snapped(1.0))
    else => {}
  }

  diagram
}

// In a crowd, one label that moves sets off many others. So until the drop, only those that are on
// the carried box's arrows, or in the drag's way, look for a new place.
fn steadied(take diagram: Diagram, held: Drag) -> Diagram {
  if held.to == held.from { return diagram }
  picked_up = frame_of(held.grip) else return diagram
  way = picked_up.moved(held.to.minus(held.from)).padded(grid)
  for link in layout.at_rest.links {
    is_carried = held.grip == :state(link.arrow.from) or held.grip == :state(link.arrow.to)
    if is_carried or link.label.overlaps(way) or diagram.bends.has(link.id) { continue }
    diagram.bend_arrow(link.id, link.bend.snapped(1.0))
  }

  diagram
}

fn frame_of(grip: Grip) -> Frame? {
  match grip {
    :state(id) => layout.at_rest.node(id)?.frame
    :label(id) => layout.at_rest.link(id)?.label
    else => none
  }
}
