// The drag that's under way. It changes the diagram only when it's dropped, so one that's
// interrupted leaves nothing behind.
import ../drawing/drags { Drag }
import ../drawing/geometry { Point }
import ./document

pub var drag: Drag? = none

task drop_old_ids {
  restart on document.swaps

  abandon()
}

pub fn begin(begun: Drag) { @drag = begun }

pub fn move_to(point: Point) {
  if edit @drag is some(drag) { drag.to = point }
}

pub fn finish() -> Drag? { @drag.take() }
pub fn abandon() { @drag = none }
