import site
import extra/panes { Pane, Panes }
import widgets/dialog
import widgets/toasts
import widgets/tooltips
import ./state/commands
import ./views/canvas { Canvas }
import ./views/forms { OpenForm }
import ./views/help { Help }
import ./views/side_panel { SidePanel }
import ./views/state_table { StateTable }
import ./views/top_bar { TopBar }

const config = site.Config { base: "./" }

const side_by_side = [
  Pane { label: "Diagram", least: 400 },
  Pane { label: "Test plan", size: 420, least: 340 },
]

view Page() {
  <div class="app" on.keydown={commands.press(event)}>
    <TopBar/>
    <main>
      <Panes panes={side_by_side}>
        view pane(index) {
          if index == 1 {
            <SidePanel/>
          } else if commands.shows_table {
            <StateTable/>
          } else {
            <Canvas/>
          }
        }
      </Panes>
    </main>
    <OpenForm/>
    if commands.shows_help { <Help/> }
    <dialog.ConfirmDialog/>
    <toasts.ToastList/>
    <tooltips.Tooltips/>
  </div>
}
