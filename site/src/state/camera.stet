// Which part of the diagram is in view.
import extra/gestures { Motion, Placement }
import ../drawing/geometry { Frame, Point }
import ./layout

const min_scale = 0.1
const max_scale = 2.5

pub var place = Placement {}
var size = Point { x: 800.0, y: 600.0 }

// The diagram is refitted to a canvas that changes size, until the person pans or zooms.
var is_fitted = true

pub fn follow(motion: Motion) {
  @place.follow(motion, min_scale: min_scale, max_scale: max_scale)
  @is_fitted = false
}

pub fn zoom(factor: F64) {
  follow(Motion { x: @size.x / 2.0, y: @size.y / 2.0, scale: factor })
}

// Shows the whole diagram, clear of the buttons along the canvas's top and bottom.
pub fn fit() {
  @is_fitted = true
  bounds = layout.at_rest.bounds() else {
    @place = Placement { x: @size.x / 2.0, y: @size.y / 2.0 }
    return
  }

  scale =
    min((@size.x - 40.0) / bounds.width, (@size.y - 130.0) / bounds.height).clamp(min_scale, 1.2)
  origin = @size.times(0.5).minus(bounds.center.times(scale))
  @place = Placement { x: origin.x, y: origin.y, scale }
}

pub fn resize(width: F64, height: F64) {
  if @size == (Point { x: width, y: height }) { return }
  @size = Point { x: width, y: height }
  if @is_fitted { fit() }
}

// The point of the diagram that's drawn at this pixel of the canvas.
pub fn point_under(x: F64, y: F64) -> Point {
  under = @place.point_under(x, y)
  Point { x: under.0, y: under.1 }
}

pub fn middle() -> Point { point_under(@size.x / 2.0, @size.y / 2.0) }

// Refits the diagram, unless a box at this point would be well inside the canvas.
pub fn keep_in_view(point: Point) {
  if not in_view().padded(-60.0).has(point) { fit() }
}

// Refits a diagram that was fitted, if a label has had to go past the canvas's edge to find room.
pub fn keep_labels_in_view() {
  if not @is_fitted { return }
  shown = in_view()
  if not layout.at_rest.links.all(link => shown.holds(link.label)) { fit() }
}

fn in_view() -> Frame {
  Frame { center: middle(), width: @size.x / @place.scale, height: @size.y / @place.scale }
}

// Pans just far enough to show this frame, clear of the buttons along the canvas's top and bottom.
pub fn pan_to(frame: Frame) {
  offset = middle().minus(frame.center).times(@place.scale)
  dx = beyond(offset.x, (@size.x - frame.width * @place.scale) / 2.0 - 16.0)
  dy = beyond(offset.y, (@size.y - frame.height * @place.scale) / 2.0 - 60.0)
  if dx != 0.0 or dy != 0.0 { follow(Motion { x: 0.0, y: 0.0, dx, dy }) }
}

// The part of an offset that's more than `slack` either way.
fn beyond(offset: F64, slack: F64) -> F64 {
  if slack <= 0.0 { offset } else { offset - offset.clamp(-slack, slack) }
}
