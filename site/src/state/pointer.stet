// Reads the pointer's gestures on the canvas, as clicks, drags, pans and pinches.
import extra/gestures
import ../drawing/drags { Drag, Grip, dot_spacing }
import ./camera
import ./document
import ./double_click { Click }
import ./dragging
import ./editor { ArrowForm, StateForm }
import ./layout

var pointers = gestures.Pointers.new()
var touched = Grip.paper

// A piece calls this as it's pressed, just before the same press reaches the canvas. The
// innermost piece is first, and wins.
pub fn touch(grip: Grip) {
  if @touched == :paper { @touched = grip }
}

pub fn press(event: PointerEvent) {
  under = replace(edit @touched, :paper)
  if event.button != 0 { return }
  @pointers.press(event)

  // A second finger turns any drag into a pinch.
  grip = if @pointers.count() > 1 { Grip.paper } else { under }
  dragging.begin(Drag(grip, camera.point_under(event.x, event.y), layout.drawn))
  double_click.note_press(grip, event)
}

pub fn move(event: PointerEvent) {
  motion = @pointers.move(event) else return
  if dragging.drag?.grip == Grip.paper {
    camera.follow(motion)
  } else {
    dragging.move_to(camera.point_under(event.x, event.y))
  }
}

pub fn lift(event: PointerEvent) {
  is_click = @pointers.lift(event)
  ended = dragging.finish() else return
  if is_click { answer(double_click.click_of(ended, event)) } else { put_down(ended) }
}

pub fn cancel(event: PointerEvent) {
  @pointers.cancel(event)
  dragging.abandon()
}

fn answer(click: Click) {
  match click.grip {
    :paper if click.is_double =>
      editor.open(:state(StateForm { at: click.at.snapped(dot_spacing) }))
    :paper => editor.select(none)
    :piece(piece) if click.is_double => editor.begin_editing(piece)
    :piece(piece) => editor.select(piece)
    :handle(from) => editor.open(:arrow(ArrowForm { from }))
  }
}

fn put_down(ended: Drag) {
  if ended.grip is :handle(from) {
    to = layout.at_rest.node_at(ended.to)?.id
    editor.open(:arrow(ArrowForm { from, to, new_at: ended.to.snapped(dot_spacing) }))
  } else {
    document.change((edit it) => ended.drop_on(edit it))
  }
}
