// The bar along the top, with the diagram's title and what can be done to it as a whole.
import icons { Icon }
import ../state/document
import ./tools { IconButton }

pub view TopBar() {
  <header>
    <h1><Icon name={icons.workflow}/><span>"State Machine Test Planner"</span></h1>
    <input
      aria-label="Diagram title"
      placeholder="Untitled feature"
      value={document.current.title}
      on.change={document.change((edit it) => it.retitle(value))}
    />
    <IconButton label="Undo" disabled={not document.can_undo} on.click={document.undo()}>
      <Icon name={icons.undo_2}/>
    </IconButton>
    <IconButton label="Redo" disabled={not document.can_redo} on.click={document.redo()}>
      <Icon name={icons.redo_2}/>
    </IconButton>
  </header>
}
