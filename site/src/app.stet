import site
import extra/panes { Pane, Panes }
import widgets/dialog
import widgets/toasts
import widgets/tooltips
import ./views/canvas { Canvas }
import ./views/forms { OpenForm }
import ./views/side_panel { SidePanel }
import ./views/state_table { StateTable }
import ./views/top_bar { TopBar }

const config = site.Config { base: "./" }

const side_by_side = [
  Pane { label: "Diagram", least: 400 },
  Pane { label: "Test plan", size: 420, least: 340 },
]

view Page() {
  var shows_table = false

  <div class="app">
    <TopBar shows_table={edit @shows_table}/>
    <main>
      <Panes panes={side_by_side}>
        view pane(index) {
          if index == 1 { <SidePanel/> } else if @shows_table { <StateTable/> } else { <Canvas/> }
        }
      </Panes>
    </main>
    <OpenForm/>
    <dialog.ConfirmDialog/>
    <toasts.ToastList/>
    <tooltips.Tooltips/>
  </div>
}
