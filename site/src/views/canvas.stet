// The sheet that the diagram is drawn on.
import page
import extra/gestures
import ../drawing/geometry { Frame, Point }
import ../state/camera
import ../state/dragging
import ../state/editor
import ../state/layout
import ../state/pointer
import ../state/replay
import ../state/spotlight
import ./shapes { ArrowHead, ArrowLabel, ArrowLine, NoteLabel, Outline, StateBox }
import ./tools { Tools }

// What the replay says beside a box that's ignoring an event.
data Note { event: Text, remark: Text, frame: Frame, box: Frame }

pub view Canvas() {
  live note = current_note()

  task follow_size {
    await page.watch_rect("#canvas", found => if found is some(box) {
      camera.resize(box.width, box.height)
    })
  }

  <section class="sheet" aria-label="Diagram">
    <svg
      id="canvas"
      style.background-position="{camera.place.x}px {camera.place.y}px"
      on.pointerdown={pointer.press(event)}
      on.pointermove={pointer.move(event)}
      on.pointerup={pointer.lift(event)}
      on.pointercancel={pointer.cancel(event)}
      // A tap would otherwise go on to click whatever it had just opened under the finger.
      on.touchend={event.prevent_default()}
      on.wheel.prevent={camera.follow(gestures.wheel(event))}
    >
      <g transform="translate({camera.place.x} {camera.place.y}) scale({camera.place.scale})">
        for link in layout.drawn.links { <ArrowLine link={link}/> }
        if @note is some(note) {
          <path class="tether" d="M {note.box.center.svg()} L {note.frame.center.svg()}"/>
        }
        for node in layout.drawn.nodes { <StateBox node={node}/> }
        // The heads go over the boxes, so that nothing on a box can hide one.
        for link in layout.drawn.links { <ArrowHead link={link}/> }
        for link in layout.drawn.links { <ArrowLabel link={link}/> }
        if @note is some(note) {
          <NoteLabel event={note.event} remark={note.remark} frame={note.frame}/>
        }
        if dragging.drag is some(drag) and drag.grip is :handle(_) {
          <PulledArrow from={drag.from} to={drag.to}/>
        }
      </g>
    </svg>
    <Advice/>
    <Tools/>
  </section>
}

fn current_note() -> Note? {
  move = try spotlight.ignoring
  box = try layout.drawn.node(move.from)?.frame
  remark = "ignored at step {replay.steps_taken}"
  Note { event: move.event, remark, frame: layout.drawn.note_beside(box, move.event, remark), box }
}

// The arrow that's being drawn, and a ring round the box that it would join.
view PulledArrow(from: Point, to: Point) {
  <g class="pulled">
    <path d="M {from.svg()} L {to.svg()}"/>
    <circle cx={to.x} cy={to.y} r="3"/>
    if layout.drawn.node_at(to) is some(target) {
      <Outline frame={target.frame.padded(4.0)} radius={15.0}/>
    }
  </g>
}

view Advice() {
  if layout.drawn.nodes.is_empty() {
    <div class="blank">
      <h2>"Where does your feature begin?"</h2>
      <p>"Double-click anywhere to add its first state."</p>
    </div>
  } else if editor.selected is none {
    <p class="hint">
      "Double-click to add a state. Select one, and drag its knob to draw an arrow."
    </p>
  }
}
