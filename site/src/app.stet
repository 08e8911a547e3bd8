import site
import extra/panes { Pane, Panes }
import widgets/dialog
import widgets/toasts
import widgets/tooltips
import ./state/commands
import ./state/document
import ./views/canvas { Canvas }
import ./views/forms { OpenForm }
import ./views/help { Help }
import ./views/side_panel { SidePanel }
import ./views/state_table { StateTable }
import ./views/top_bar { TopBar }
import ./views/unsaved { AskBeforeLeaving }

const config = site.Config { base: "./" }

const side_by_side = [
  Pane { label: "Diagram", least: 400 },
  Pane { label: "Test plan", size: 420, least: 340 },
]

const stacked = [Pane { label: "Diagram", least: 160 }, Pane { label: "Test plan", least: 48 }]

view Page() {
  <div class="app" on.keydown={commands.press(event)}>
    <TopBar/>
    if document.is_unreadable {
      <p class="alert warning" role="alert">
        "The diagram that this browser had saved couldn't be read, so this is an example."
      </p>
    }
    <Workspace/>
    <OpenForm/>
    <AskBeforeLeaving is_unsaved={document.is_unsaved}/>
    if commands.shows_help { <Help/> }
    <dialog.ConfirmDialog/>
    <toasts.ToastList/>
    <tooltips.Tooltips/>
  </div>
}

// The panel is beside the diagram, or under it in a narrow window.
view Workspace() {
  var is_narrow = window_is_narrow()

  task follow_window {
    loop {
      await Window.wait_for(["resize"])
      @is_narrow = window_is_narrow()
    }
  }

  <main>
    <Panes
      key={@is_narrow}
      panes={if @is_narrow { stacked } else { side_by_side }}
      is_stacked={@is_narrow}
    >
      view pane(index) {
        if index == 1 {
          <SidePanel/>
        } else if commands.shows_table {
          <StateTable/>
        } else {
          <Canvas/>
        }
      }
    </Panes>
  </main>
}

fn window_is_narrow() -> Bool { Window.size().0 < 760 }
