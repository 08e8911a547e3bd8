// The bar along the top, with the diagram's title and what can be done to it as a whole.
import icons { Icon }
import uploads
import widgets/menus
import ../rules/diagram { Diagram }
import ../rules/examples { Example }
import ../state/commands
import ../state/document
import ../state/transfer
import ./tools { IconButton }
import ./unsaved { AskBeforeLeaving }

pub view TopBar() {
  <header>
    <h1><Icon name={icons.workflow}/><span>"State Machine Test Planner"</span></h1>
    <TitleField/>
    <div class="segmented" role="group" aria-label="Show as">
      <button
        aria-label="Drawing"
        aria-pressed={not commands.shows_table}
        on.click={commands.show_table(false)}
      >
        <Icon name={icons.workflow}/><span class="wide-only">"Drawing"</span>
      </button>
      <button
        aria-label="Table"
        aria-pressed={commands.shows_table}
        on.click={commands.show_table(true)}
      >
        <Icon name={icons.table_2}/><span class="wide-only">"Table"</span>
      </button>
    </div>
    <IconButton label="Undo" disabled={not document.can_undo} on.click={document.undo()}>
      <Icon name={icons.undo_2}/>
    </IconButton>
    <IconButton label="Redo" disabled={not document.can_redo} on.click={document.redo()}>
      <Icon name={icons.redo_2}/>
    </IconButton>
    <uploads.FileButton
      class="ghost"
      accept=".json"
      multiple={false}
      aria-label="Open"
      on.files={for file in value { transfer.open_file(file) }}
    >
      <Icon name={icons.folder_open}/><span class="wide-only">"Open"</span>
    </uploads.FileButton>
    <FileMenu/>
    <IconButton label="Help" class="wide-only" on.click={commands.show_help(true)}>
      <Icon name={icons.circle_question_mark}/>
    </IconButton>
  </header>
}

// A title is saved when it's finished, so that it's one step of Undo.
view TitleField() {
  var draft: Text? = none

  <input
    aria-label="Diagram title"
    placeholder="Untitled feature"
    value={@draft else document.current.title}
    on.input={@draft = value}
    on.change={
      document.change((edit it) => it.retitle(value))
      @draft = none
    }
    on.blur={@draft = none}
  />
  <AskBeforeLeaving is_unsaved={@draft is not none}/>
}

view FileMenu() {
  <menus.Menu class="ghost">
    view label() { "File" <Icon name={icons.chevron_down}/> }
    <menus.MenuItem on.click={transfer.start_from(Diagram())}>"New diagram"</menus.MenuItem>
    <menus.MenuItem on.click={transfer.save_file()}>"Save to a file"</menus.MenuItem>
    <hr/>
    for example in Example.all {
      <menus.MenuItem on.click={transfer.start_from(example.diagram())}>
        "Example: {example.title}"
      </menus.MenuItem>
    }
  </menus.Menu>
}
