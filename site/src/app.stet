import site
import widgets/tooltips
import ./views/canvas { Canvas }

const config = site.Config { base: "./" }

view Page() {
  <div class="app">
    <main><Canvas/></main>
    <tooltips.Tooltips/>
  </div>
}
