import site
import widgets/tooltips
import ./views/canvas { Canvas }
import ./views/forms { OpenForm }
import ./views/top_bar { TopBar }

const config = site.Config { base: "./" }

view Page() {
  <div class="app">
    <TopBar/>
    <main><Canvas/></main>
    <OpenForm/>
    <tooltips.Tooltips/>
  </div>
}
