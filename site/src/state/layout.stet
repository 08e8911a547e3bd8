// Where the open diagram's boxes and labels are.
import ../drawing/scene { Scene }
import ./document

pub live at_rest = Scene(document.current)
