// The first half of a double click selects a piece, which brings up its knob and the selection's
// buttons. This remembers where that half landed, so that neither of those takes the second.
import extra/gestures
import ../drawing/drags { Drag, Grip, handle_radius }
import ../drawing/geometry { Point }
import ../drawing/scene { Piece }

// How many pixels the second half may land from the first.
pub const slack = 24.0

pub data Click { grip: Grip, at: Point, is_double: Bool }

// `above_foot` is in pixels, from the canvas's lower edge.
data Press { piece: Piece, above_foot: F64 }

var taps = gestures.Taps.new()
var last_press: Press? = none
var last_click = Point { x: 0.0, y: 0.0 }

pub fn note_press(grip: Grip, event: PointerEvent) {
  above_foot = event.height - event.y
  match grip {
    :piece(piece) => @last_press = Press { piece, above_foot }
    :handle(id) => @last_press = Press { piece: :state(id), above_foot }
    :paper => {}
  }
}

// Whether this is the piece that was pressed last, less than `height` above the canvas's foot.
pub fn was_pressed_below(piece: Piece, height: F64) -> Bool {
  @last_press is some(press) and press.piece == piece and press.above_foot < height
}

// What a press that didn't move was meant for. If a knob has just come up under it, that's the box.
pub fn click_of(ended: Drag, event: PointerEvent) -> Click {
  is_double = @taps.is_double(event)
  is_on_same_spot = ended.to.minus(@last_click).length() < 2.0 * handle_radius
  @last_click = ended.to
  grip = match ended.grip {
    :handle(id) if is_double and is_on_same_spot => Grip.piece(:state(id))
    else => ended.grip
  }

  Click { grip, at: ended.to, is_double }
}
