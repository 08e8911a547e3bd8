import site
import extra/panes { Pane, Panes }
import widgets/dialog
import widgets/toasts
import widgets/tooltips
import ./views/canvas { Canvas }
import ./views/forms { OpenForm }
import ./views/side_panel { SidePanel }
import ./views/top_bar { TopBar }

const config = site.Config { base: "./" }

const side_by_side = [
  Pane { label: "Diagram", least: 400 },
  Pane { label: "Test plan", size: 420, least: 340 },
]

view Page() {
  <div class="app">
    <TopBar/>
    <main>
      <Panes panes={side_by_side}>
        view pane(index) {
          if index == 0 { <Canvas/> } else { <SidePanel/> }
        }
      </Panes>
    </main>
    <OpenForm/>
    <dialog.ConfirmDialog/>
    <toasts.ToastList/>
    <tooltips.Tooltips/>
  </div>
}
