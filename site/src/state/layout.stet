// Where the open diagram's boxes and labels are, at rest and during a drag.
import ../drawing/scene { Scene }
import ../rules/diagram { Diagram }
import ./document
import ./dragging

pub live at_rest = Scene(document.current)

// Most moves of the pointer leave a box on the same dot, and then nothing is laid out again.
live preview: Diagram = if dragging.drag is some(drag) {
  drag.preview(document.current, @at_rest)
} else {
  document.current
}

pub live drawn = if @preview == document.current { @at_rest } else { Scene(@preview) }
