// The sheet that the diagram is drawn on.
import page
import extra/gestures
import ../drawing/scene { Scene }
import ../state/camera
import ../state/document
import ./shapes { ArrowLabel, ArrowLine, StateBox }
import ./tools { Tools }

pub view Canvas() {
  var pointers = gestures.Pointers.new()
  live drawn = Scene(document.current)

  task follow_size {
    await page.watch_rect("#canvas", found => if found is some(box) {
      camera.resize(box.width, box.height)
    })
  }

  <section class="sheet" aria-label="Diagram">
    <svg
      id="canvas"
      style.background-position="{camera.place.x}px {camera.place.y}px"
      on.pointerdown={@pointers.press(event)}
      on.pointermove={if @pointers.move(event) is some(motion) { camera.follow(motion) }}
      on.pointerup={@pointers.lift(event)}
      on.pointercancel={@pointers.cancel(event)}
      on.wheel.prevent={camera.follow(gestures.wheel(event))}
    >
      <g transform="translate({camera.place.x} {camera.place.y}) scale({camera.place.scale})">
        for link in @drawn.links { <ArrowLine link={link}/> }
        for node in @drawn.nodes { <StateBox node={node}/> }
        for link in @drawn.links { <ArrowLabel link={link}/> }
      </g>
    </svg>
    <Tools/>
  </section>
}
