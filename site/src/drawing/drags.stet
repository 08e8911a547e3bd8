// What moving a box or a label does to a diagram, and what's shown on the way.
import ../rules/diagram { Diagram }
import ../rules/machine { StateId }
import ./geometry { Point }
import ./scene { Piece, Scene }

// Boxes snap to the paper's dots, which are this many pixels apart.
pub const dot_spacing = 20.0

// What the pointer has hold of. A handle is the knob on a box that a new arrow is pulled out of.
pub type Grip = paper | piece(Piece) | handle(StateId)

pub const handle_radius = 11.0

// `from` and `to` are where the pointer went down and where it is now. `origin` is the position
// that a piece had when it was picked up.
pub data Drag { grip: Grip, from: Point, to: Point, origin: Point }

pub fn Drag.new(grip: Grip, at: Point, scene: Scene) -> Drag {
  origin = if grip is :piece(piece) { scene.place_of(piece)?.position else at } else { at }
  Drag { grip, from: at, to: at, origin }
}

pub fn move_piece(edit diagram: Diagram, piece: Piece, position: Point) {
  match piece {
    :state(id) => diagram.move_state(id, position.snapped(dot_spacing))
    :arrow(id) => diagram.bend_arrow(id, position.snapped(1.0))
  }
}

pub fn Drag.drop_on(self, edit diagram: Diagram) {
  if @carried() is some(piece) { move_piece(edit diagram, piece, @origin.plus(@offset())) }
}

// The diagram to show until the drop. In a crowd, one label that moves sets off many others. So
// only those that are on the carried box's arrows, or in the drag's way, look for a new place.
pub fn Drag.preview(self, take diagram: Diagram, at_rest: Scene) -> Diagram {
  @drop_on(edit diagram)
  piece = @carried() else return diagram
  picked_up = at_rest.place_of(piece)?.frame else return diagram
  way = picked_up.moved(@offset()).padded(dot_spacing)
  for link in at_rest.links {
    is_carried = piece == :state(link.arrow.from) or piece == :state(link.arrow.to)
    if is_carried or link.label.overlaps(way) or diagram.bends.has(link.id) { continue }
    diagram.bend_arrow(link.id, link.bend.snapped(1.0))
  }

  diagram
}

// A piece isn't carried until the pointer has moved, so a click changes nothing.
fn Drag.carried(self) -> Piece? {
  if @grip is :piece(piece) and @to != @from { piece } else { none }
}

fn Drag.offset(self) -> Point { @to.minus(@from) }
