// The sheet that the diagram is drawn on.
import icons { Icon }
import page
import extra/gestures
import ../drawing/scene { Scene }
import ../state/camera
import ../state/document
import ./shapes { ArrowLabel, ArrowLine, StateBox }

pub view Canvas() {
  var pointers = gestures.Pointers.new()
  live drawn = Scene(document.current)

  task follow_size {
    await page.watch_rect("#canvas", found => if found is some(box) {
      camera.resize(box.width, box.height)
    })
  }

  <section class="sheet" aria-label="Diagram">
    <svg
      id="canvas"
      style.background-position="{camera.place.x}px {camera.place.y}px"
      on.pointerdown={@pointers.press(event)}
      on.pointermove={if @pointers.move(event) is some(motion) { camera.follow(motion) }}
      on.pointerup={@pointers.lift(event)}
      on.pointercancel={@pointers.cancel(event)}
      on.wheel.prevent={camera.follow(gestures.wheel(event))}
    >
      <g transform="translate({camera.place.x} {camera.place.y}) scale({camera.place.scale})">
        for link in @drawn.links { <ArrowLine link={link}/> }
        for node in @drawn.nodes { <StateBox node={node}/> }
        for link in @drawn.links { <ArrowLabel link={link}/> }
      </g>
    </svg>
    <ZoomButtons/>
  </section>
}

view ZoomButtons() {
  <div class="island zoom">
    <button
      class="ghost icon"
      aria-label="Zoom out"
      data-tip="Zoom out"
      on.click={camera.zoom(0.8)}
    >
      <Icon name={icons.minus}/>
    </button>
    <button
      class="ghost icon"
      aria-label="Fit to window"
      data-tip="Fit to window"
      on.click={camera.fit()}
    >
      <Icon name={icons.maximize}/>
    </button>
    <button class="ghost icon" aria-label="Zoom in" data-tip="Zoom in" on.click={camera.zoom(1.25)}>
      <Icon name={icons.plus}/>
    </button>
  </div>
}
