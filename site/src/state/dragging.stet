// What the pointer does on the canvas. A drag changes the diagram only when it's dropped, so one
// that's interrupted leaves nothing behind.
import extra/gestures
import ../drawing/drags { Drag, Grip, dot_spacing }
import ../drawing/geometry { Point }
import ../drawing/scene { Piece, Scene }
import ../rules/diagram { Diagram }
import ./camera
import ./document
import ./editor { ArrowForm, StateForm }
import ./layout

// The selection's buttons reach up to 64 pixels from the canvas's foot, and a double click's second
// half may land 24 from its first. tools.css raises them by another 24.
const foot_height = 88.0

pub const handle_radius = 11.0

var pointers = gestures.Pointers.new()
var taps = gestures.Taps.new()
var touched = Grip.paper
var last_tap = Point { x: 0.0, y: 0.0 }
pub var drag: Drag? = none

// The piece that was pressed last, if that was at the canvas's foot. Its buttons go higher up, or
// they would come up under the pointer, and take the second half of a double click.
pub var pressed_at_foot: Piece? = none

// The diagram, with whatever is being dragged where it would be if it were dropped now.
live preview: Diagram = if @drag is some(drag) {
  drag.preview(document.current, layout.at_rest)
} else {
  document.current
}

pub live drawn = if @preview == document.current { layout.at_rest } else { Scene(@preview) }

task drop_old_ids {
  restart on document.swaps

  abandon()
}

// A piece calls this as it's pressed, just before the same press reaches the canvas. The
// innermost piece is first, and wins.
pub fn touch(grip: Grip) {
  if @touched == :paper { @touched = grip }
}

pub fn press(event: PointerEvent) {
  under = replace(edit @touched, :paper)
  if event.button != 0 { return }
  @pointers.press(event)

  // A second finger turns any drag into a pinch.
  grip = if @pointers.count() > 1 { Grip.paper } else { under }
  @drag = Drag(grip, camera.point_under(event.x, event.y), @drawn)
  if piece_of(grip) is some(piece) {
    @pressed_at_foot = if event.height - event.y < foot_height { piece } else { none }
  }
}

pub fn move(event: PointerEvent) {
  motion = @pointers.move(event) else return
  if edit @drag is some(drag) {
    if drag.grip == :paper {
      camera.follow(motion)
    } else {
      drag.to = camera.point_under(event.x, event.y)
    }
  }
}

pub fn lift(event: PointerEvent) {
  is_tap = @pointers.lift(event)
  ended = @drag.take() else return
  if is_tap { tap(ended, @taps.is_double(event)) } else { put_down(ended) }
}

pub fn cancel(event: PointerEvent) {
  @pointers.cancel(event)
  abandon()
}

pub fn abandon() { @drag = none }

fn tap(ended: Drag, is_double: Bool) {
  match ended.grip {
    :paper if is_double => editor.open(:state(StateForm { at: ended.to.snapped(dot_spacing) }))
    :paper => editor.select(none)
    :piece(piece) if is_double => editor.begin_editing(piece)
    :piece(piece) => editor.select(piece)
    // The first half of a double tap on a box's corner brings its knob up under the finger.
    :handle(id) if is_double and ended.to.minus(@last_tap).length() < 2.0 * handle_radius =>
      editor.begin_editing(:state(id))
    :handle(from) => editor.open(:arrow(ArrowForm { from }))
  }

  @last_tap = ended.to
}

fn put_down(ended: Drag) {
  if ended.grip is :handle(from) {
    to = @drawn.node_at(ended.to)?.id
    editor.open(:arrow(ArrowForm { from, to, new_at: ended.to.snapped(dot_spacing) }))
  } else {
    document.change((edit it) => ended.drop_on(edit it))
  }
}

fn piece_of(grip: Grip) -> Piece? {
  match grip {
    :piece(piece) => piece
    :handle(id) => :state(id)
    :paper => none
  }
}
