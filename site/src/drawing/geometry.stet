// Points, rectangles and curves, in the diagram's own pixels.
import ../rules/diagram { Spot }

pub data Point { x: F64, y: F64 }

pub fn Point.of(spot: Spot) -> Point { Point { x: F64(spot.x), y: F64(spot.y) } }

// A step of one pixel.
pub fn Point.at_angle(degrees: F64) -> Point {
  Point { x: degrees.to_radians().cos(), y: degrees.to_radians().sin() }
}

pub fn Point.plus(self, other: Point) -> Point { Point { x: @x + other.x, y: @y + other.y } }
pub fn Point.minus(self, other: Point) -> Point { Point { x: @x - other.x, y: @y - other.y } }
pub fn Point.times(self, factor: F64) -> Point { Point { x: @x * factor, y: @y * factor } }
pub fn Point.length(self) -> F64 { (@x * @x + @y * @y).sqrt() }

pub fn Point.toward(self, other: Point, share: F64) -> Point {
  Point { x: @x + (other.x - @x) * share, y: @y + (other.y - @y) * share }
}

// A step of one pixel in the same direction. No direction at all counts as upward.
pub fn Point.unit(self) -> Point {
  if @length() < 0.001 { Point { x: 0.0, y: -1.0 } } else { @times(1.0 / @length()) }
}

pub fn Point.turned_left(self) -> Point { Point { x: @y, y: -@x } }

// The nearest point whose x and y are both multiples of `spacing`.
pub fn Point.snapped(self, spacing: F64) -> Spot {
  Spot { x: snap(@x, spacing), y: snap(@y, spacing) }
}

fn snap(value: F64, spacing: F64) -> i32 {
  i32(((value / spacing).round() * spacing).to_int_clamped(i32.min_value(), i32.max_value()))
}

pub fn Point.svg(self) -> Text { "{@x.to_fixed(1)} {@y.to_fixed(1)}" }

pub data Frame { center: Point, width: F64, height: F64 }

pub fn Frame.left(self) -> F64 { @center.x - @width / 2.0 }
pub fn Frame.right(self) -> F64 { @center.x + @width / 2.0 }
pub fn Frame.top(self) -> F64 { @center.y - @height / 2.0 }
pub fn Frame.bottom(self) -> F64 { @center.y + @height / 2.0 }

pub fn Frame.padded(self, margin: F64) -> Frame {
  Frame { center: @center, width: @width + 2.0 * margin, height: @height + 2.0 * margin }
}

pub fn Frame.moved(self, offset: Point) -> Frame { Frame { ..self, center: @center.plus(offset) } }
pub fn Frame.distance_to(self, other: Frame) -> F64 { other.center.minus(@center).length() }

// How far it is from the middle to the edge, along a direction that's one pixel long.
pub fn Frame.reach(self, direction: Point) -> F64 {
  0.5 / max(direction.x.abs() / @width, direction.y.abs() / @height)
}

pub fn Frame.has(self, point: Point) -> Bool {
  (point.x - @center.x).abs() <= @width / 2.0 and (point.y - @center.y).abs() <= @height / 2.0
}

pub fn Frame.holds(self, other: Frame) -> Bool {
  @has(Point { x: other.left(), y: other.top() })
    and @has(Point { x: other.right(), y: other.bottom() })
}

pub fn Frame.overlaps(self, other: Frame) -> Bool {
  (other.center.x - @center.x).abs() < (@width + other.width) / 2.0
    and (other.center.y - @center.y).abs() < (@height + other.height) / 2.0
}

// Whether they overlap, or have less than `gap` between them.
pub fn Frame.is_within(self, gap: F64, other: Frame) -> Bool {
  @left() - gap < other.right()
    and other.left() - gap < @right()
    and @top() - gap < other.bottom()
    and other.top() - gap < @bottom()
}

pub fn Frame.is_clear(self, gap: F64, others: [Frame]) -> Bool {
  claim result == every other in others { not @is_within(gap, other) }

  // In a browser, this loop is much faster than `any`.
  for other in others {
    if @is_within(gap, other) { return false }
  }

  true
}

// Moves along a direction that's one pixel long, until it's `gap` clear of all the others. Each
// step leaves one of them behind for good.
pub fn Frame.slid_clear(self, direction: Point, gap: F64, others: [Frame]) -> Frame {
  claim result.is_clear(gap, others)

  var frame = self
  while not frame.is_clear(gap, others) {
    for other in others {
      if frame.is_within(gap, other) { frame = frame.slid_past(direction, other.padded(gap)) }
    }
  }

  frame
}

fn Frame.slid_past(self, direction: Point, other: Frame) -> Frame {
  across = if direction.x > 0.0 { other.right() - @left() } else { @right() - other.left() }
  down = if direction.y > 0.0 { other.bottom() - @top() } else { @bottom() - other.top() }

  // The extra pixel outweighs any rounding.
  @moved(direction.times(min(across / direction.x.abs(), down / direction.y.abs()) + 1.0))
}

// The smallest frame that holds all of these.
pub fn frame_around(frames: [Frame]) -> Frame? {
  low = Point {
    x: try frames.map(frame => frame.left()).min(),
    y: try frames.map(frame => frame.top()).min(),
  }

  high = Point {
    x: try frames.map(frame => frame.right()).max(),
    y: try frames.map(frame => frame.bottom()).max(),
  }

  Frame { center: low.toward(high, 0.5), width: high.x - low.x, height: high.y - low.y }
}

// A cubic Bézier curve.
pub data Curve { from: Point, first_pull: Point, second_pull: Point, to: Point }

pub fn Curve.at(self, share: F64) -> Point { @blossom(share, share, share) }

// Enough points along it to tell what it passes through.
pub fn Curve.points(self) -> List<Point> { List.filled_by(15, i => @at(F64(i + 1) / 16.0)) }

// A frame that has all of the curve.
pub fn Curve.span(self) -> Frame {
  center = @from.toward(@to, 0.5)
  (a, b, c) = (@from.minus(center), @first_pull.minus(center), @second_pull.minus(center))
  Frame {
    center,
    width: 2.0 * max(a.x.abs(), max(b.x.abs(), c.x.abs())),
    height: 2.0 * max(a.y.abs(), max(b.y.abs(), c.y.abs())),
  }
}

// The part of the curve that's outside the frames at its ends, or all of it if its middle isn't.
pub fn Curve.between(self, first: Frame, last: Frame) -> Curve {
  (a, b) = (@edge_of(first, 0.0), @edge_of(last, 1.0))
  Curve { from: @at(a), first_pull: @blossom(a, a, b), second_pull: @blossom(a, b, b), to: @at(b) }
}

pub fn Curve.svg(self) -> Text {
  "M {@from.svg()} C {@first_pull.svg()} {@second_pull.svg()} {@to.svg()}"
}

// A triangle whose tip is just past the end of the curve.
pub fn Curve.arrowhead(self) -> Text {
  ahead = @to.minus(@second_pull).unit()
  (base, wing) = (@to.minus(ahead.times(6.0)), ahead.turned_left().times(5.5))
  "M {@to.plus(ahead.times(5.0)).svg()} L {base.plus(wing).svg()} L {base.minus(wing).svg()} Z"
}

// A frame that has all of the head, whichever way it points.
pub fn Curve.head_frame(self) -> Frame { Frame { center: @to, width: 17.0, height: 17.0 } }

// De Casteljau's construction, with its own share at each of the three levels.
fn Curve.blossom(self, a: F64, b: F64, c: F64) -> Point {
  early = @from.toward(@first_pull, a)
  middle = @first_pull.toward(@second_pull, a)
  late = @second_pull.toward(@to, a)
  early.toward(middle, b).toward(middle.toward(late, b), c)
}

// Bisects for where the curve crosses a frame, between one of its ends and its middle.
fn Curve.edge_of(self, frame: Frame, end: F64) -> F64 {
  if frame.has(@at(0.5)) { return end }
  var inside = end, outside = 0.5
  for _ in 0..20 {
    middle = (inside + outside) / 2.0
    if frame.has(@at(middle)) { inside = middle } else { outside = middle }
  }

  outside
}
