// The boxes, arrows and labels of the diagram.
import ../drawing/geometry { Frame, Point }
import ../drawing/lettering { Font, lines_of, step_numbers }
import ../drawing/scene { Link, Node }
import ../state/analysis
import ../state/camera
import ../state/document
import ../state/dragging
import ../state/editor { Piece }
import ../state/spotlight { Mark }

// A box's tags are inside its outline, since an arrow may come in anywhere round it.
const box_tag_height = 13.0
const box_tag_inset = 2.0

pub view StateBox(node: Node) {
  live mark = spotlight.marks.states.get(node.id) else Mark {}
  live gap_count = analysis.gaps_by_state.get(node.id)?.size else 0
  live name = lines_of(node.name)

  frame = node.frame

  <Selectable
    piece={:state(node.id)}
    frame={frame}
    class="state tone-{@mark.tone.name}"
    class.current={@mark.is_current}
    class.unreachable={analysis.unreachable.has(node.id)}
    on.pointerdown={dragging.touch(:state(node.id))}
    aria-label="State {node.name}"
  >
    <title>{node.name}</title>
    <Outline frame={frame} radius={12}/>
    <Lines class="name" lines={@name} font={:state} x={frame.center.x} y={frame.center.y}/>
    if document.start == node.id { <StartMarker frame={frame}/> }
    if not @mark.ignored_steps.is_empty() {
      <BoxTag
        class="steps"
        text={step_numbers(@mark.ignored_steps)}
        x={frame.center.x}
        top={frame.top() + box_tag_inset}
      />
    }
    if @gap_count > 0 {
      <BoxTag
        class="tone-gap"
        text="{@gap_count} unhandled"
        x={frame.center.x}
        top={frame.bottom() - box_tag_height - box_tag_inset}
      />
    }
    <Handle node={node}/>
  </Selectable>
}

view StartMarker(frame: Frame) {
  <g class="start" transform="translate({frame.left()} {frame.center.y})">
    <circle cx="-32" r="6"/>
    <path d="M -32 -1 H -11 V -5.5 L -1 0 L -11 5.5 V 1 H -32 Z"/>
  </g>
}

view Handle(node: Node) {
  <g
    class="handle"
    transform="translate({node.frame.right()} {node.frame.bottom() - 4.0})"
    on.pointerdown={dragging.touch(:handle(node.id))}
  >
    <title>"Drag to draw an arrow"</title>
    <circle r={dragging.handle_radius}/>
    <path d="M -5 0 H 5 M 1 -4 L 5 0 L 1 4"/>
  </g>
}

pub view ArrowLine(link: Link) {
  live mark = spotlight.marks.arrows.get(link.id) else Mark {}
  live path = link.curve.svg()

  <g class="arrow tone-{@mark.tone.name}" on.pointerdown={dragging.touch(:label(link.id))}>
    <path class="reach" d={@path}/>
    <path class="line" d={@path}/>
    if @mark.is_current { <path class="traveler" d={@path} pathLength="1"/> }
  </g>
}

pub view ArrowHead(link: Link) {
  live mark = spotlight.marks.arrows.get(link.id) else Mark {}

  <path class="head tone-{@mark.tone.name}" d={link.curve.arrowhead()}/>
}

pub view ArrowLabel(link: Link) {
  live mark = spotlight.marks.arrows.get(link.id) else Mark {}

  arrow = link.arrow
  (from, to) = (document.current.name_of(arrow.from), document.current.name_of(arrow.to))

  <Selectable
    piece={:arrow(link.id)}
    frame={link.label}
    class="label tone-{@mark.tone.name}"
    class.current={@mark.is_current}
    on.pointerdown={dragging.touch(:label(link.id))}
    aria-label="{arrow.event} from {from} to {to}"
  >
    <title>"{arrow.event} / {arrow.response}"</title>
    <Outline frame={link.label} radius={8}/>
    <LabelText event={arrow.event} response={arrow.response} center={link.label.center}/>
    if not @mark.steps.is_empty() {
      <Tag text={@mark.step_list()} frame={link.tag(@mark.step_list())}/>
    }
  </Selectable>
}

pub view NoteLabel(event: Str, remark: Str, frame: Frame) {
  <g class="note">
    <Outline frame={frame} radius={8}/>
    <LabelText event={event} response={remark} center={frame.center}/>
  </g>
}

view LabelText(event: Str, response: Str, center: Point) {
  live event_lines = lines_of(event)
  live response_lines = lines_of(response)

  <Lines
    class="event"
    lines={@event_lines}
    font={:event}
    x={center.x}
    y={center.y - Font.response.height_of(@response_lines) / 2.0}
  />
  <Lines
    class="response"
    lines={@response_lines}
    font={:response}
    x={center.x}
    y={center.y + Font.event.height_of(@event_lines) / 2.0}
  />
}

// The lines are centered on the point, as a block.
view Lines(lines: [Text], font: Font, x: F64, y: F64, ...text) {
  top = y - font.height_of(lines) / 2.0
  <text ...>
    for at, line in lines key at {
      <tspan x={x} y={top + (F64(at) + 0.5) * font.line_height}>{line}</tspan>
    }
  </text>
}

// A piece is selected by a click or by the Tab key. Enter opens its form, and the arrow keys move
// it.
view Selectable(piece: Piece, frame: Frame, children: view(), ...g) {
  <g
    role="button"
    tabindex="0"
    class.selected={editor.selected == piece}
    on.focus={editor.select(piece)}
    on.keydown.enter.prevent={editor.begin_editing(piece)}
    on.keydown.left.prevent={editor.nudge(piece, -1.0, 0.0)}
    on.keydown.right.prevent={editor.nudge(piece, 1.0, 0.0)}
    on.keydown.up.prevent={editor.nudge(piece, 0.0, -1.0)}
    on.keydown.down.prevent={editor.nudge(piece, 0.0, 1.0)}
    on.keyup={if event.key == "Tab" or event.key.starts_with("Arrow") { camera.pan_to(frame) }}
    ...
  >
    children()
  </g>
}

// A slim pill that fits between a box's name and its edge.
view BoxTag(text: Str, x: F64, top: F64, ...g) {
  width = F64(text.char_count()) * 5.6 + 12.0
  <g class="tag slim" transform="translate({x} {top})" ...>
    <rect x={-width / 2.0} width={width} height={box_tag_height} rx={box_tag_height / 2.0}/>
    <text y={box_tag_height / 2.0}>{text}</text>
  </g>
}

// A small pill on the edge of a label.
view Tag(text: Str, frame: Frame) {
  <g class="tag">
    <Outline frame={frame} radius={8}/>
    <text x={frame.center.x} y={frame.center.y}>{text}</text>
  </g>
}

pub view Outline(frame: Frame, radius: Int) {
  <rect x={frame.left()} y={frame.top()} width={frame.width} height={frame.height} rx={radius}/>
}
