// The buttons that float over the diagram.
import icons { Icon }
import ../rules/machine { ArrowId, StateId }
import ../state/camera
import ../state/document
import ../state/double_click
import ../state/editor

// How many pixels above the canvas's foot the selection's buttons reach, in their usual place.
const selection_reach = 64.0

// If a piece is pressed below this, a double click's second half could land on those buttons. So
// they're raised above wherever that half could be.
const lowest_safe_press = selection_reach + double_click.slack
const raised_bottom = lowest_safe_press + double_click.slack

pub view Tools() {
  <div class="island drawing">
    <button class="ghost" on.click={editor.begin_state()}>
      <Icon name={icons.square_plus}/>"Add state"
    </button>
    <button class="ghost" disabled={document.current.start is none} on.click={editor.begin_arrow()}>
      <Icon name={icons.move_right}/>"Add arrow"
    </button>
  </div>
  <div class="island zoom">
    <IconButton label="Zoom out" on.click={camera.zoom(0.8)}><Icon name={icons.minus}/></IconButton>
    <IconButton label="Fit to window" on.click={camera.fit()}>
      <Icon name={icons.maximize}/>
    </IconButton>
    <IconButton label="Zoom in" on.click={camera.zoom(1.25)}><Icon name={icons.plus}/></IconButton>
  </div>
  if editor.selected is some(piece) {
    <div
      class="island selection"
      class.crowded={piece is :arrow(_)}
      class.raised={double_click.was_pressed_below(piece, lowest_safe_press)}
      style.--raised-bottom="{raised_bottom}px"
      role="group"
      aria-label="Selection"
    >
      match piece {
        :state(id) => <StateTools id={id}/>
        :arrow(id) => <ArrowTools id={id}/>
      }
      <button class="ghost" aria-keyshortcuts="Delete" on.click={editor.remove(piece)}>
        <Icon name={icons.trash_2}/>"Delete"
      </button>
    </div>
  }
}

view StateTools(id: StateId) {
  <strong>{document.current.name_of(id)}</strong>
  <button class="ghost" aria-keyshortcuts="Enter" on.click={editor.begin_editing(:state(id))}>
    <Icon name={icons.pencil}/>"Rename"
  </button>
  <button
    class="ghost"
    disabled={document.current.start == id}
    aria-keyshortcuts="H"
    on.click={editor.set_start(id)}
  >
    <Icon name={icons.flag}/>"Start here"
  </button>
}

view ArrowTools(id: ArrowId) {
  <strong>{document.current.arrow(id)?.event else ""}</strong>
  <button class="ghost" aria-keyshortcuts="Enter" on.click={editor.begin_editing(:arrow(id))}>
    <Icon name={icons.pencil}/>"Edit"
  </button>
  <button class="ghost" aria-keyshortcuts="R" on.click={editor.begin_renaming_event(id)}>
    <Icon name={icons.text_cursor_input}/>"Rename event"
  </button>
  if document.current.bends.has(id) {
    <button class="ghost" aria-keyshortcuts="U" on.click={editor.unbend(id)}>
      <Icon name={icons.spline}/>"Unbend"
    </button>
  }
}

pub view IconButton(label: Str, children: view(), ...button) {
  <button type="button" class="ghost icon" aria-label={label} data-tip={label} ...>
    children()
  </button>
}
