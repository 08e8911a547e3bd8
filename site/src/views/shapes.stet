// The boxes, arrows and labels of the diagram.
import ../drawing/drags { handle_radius }
import ../drawing/geometry { Frame, Point }
import ../drawing/lettering { Font, lines_of }
import ../drawing/scene { Link, Node, Piece }
import ../drawing/tags { Tag, flags_in_box, steps_in_box, steps_on_label }
import ../state/analysis
import ../state/camera
import ../state/document
import ../state/editor
import ../state/pointer
import ../state/spotlight { Highlight }

pub view StateBox(node: Node) {
  live highlight = spotlight.highlights.states.get(node.id) else Highlight {}
  live flag_count = analysis.flagged_by_state.get(node.id)?.size else 0
  live name = lines_of(node.name)

  frame = node.frame

  <Selectable
    piece={:state(node.id)}
    frame={frame}
    class="state tone-{@highlight.tone.name}"
    class.current={@highlight.is_current}
    class.unreachable={analysis.unreachable.has(node.id)}
    aria-label="State {node.name}"
  >
    <title>{node.name}</title>
    <Outline frame={frame} radius={12.0}/>
    <Lines class="name" lines={@name} font={:state} x={frame.center.x} y={frame.center.y}/>
    if document.start == node.id { <StartMarker frame={frame}/> }
    if not @highlight.steps.is_empty() {
      <TagPill class="slim steps" tag={steps_in_box(frame, @highlight.steps)}/>
    }
    if @flag_count > 0 {
      <TagPill class="slim tone-flagged" tag={flags_in_box(frame, @flag_count)}/>
    }
    <Handle node={node}/>
  </Selectable>
}

view StartMarker(frame: Frame) {
  <g class="start" transform="translate({frame.left()} {frame.center.y})">
    <circle cx="-32" r="6"/>
    <path d="M -32 -1 H -11 V -5.5 L -1 0 L -11 5.5 V 1 H -32 Z"/>
  </g>
}

view Handle(node: Node) {
  <g
    class="handle"
    transform="translate({node.frame.right()} {node.frame.bottom() - 4.0})"
    on.pointerdown={pointer.touch(:handle(node.id))}
  >
    <title>"Drag to draw an arrow"</title>
    <circle r={handle_radius}/>
    <path d="M -5 0 H 5 M 1 -4 L 5 0 L 1 4"/>
  </g>
}

pub view ArrowLine(link: Link) {
  live highlight = spotlight.highlights.arrows.get(link.id) else Highlight {}
  live path = link.curve.svg()

  <g
    class="arrow tone-{@highlight.tone.name}"
    on.pointerdown={pointer.touch(:piece(:arrow(link.id)))}
  >
    <path class="reach" d={@path}/>
    <path class="line" d={@path}/>
    if @highlight.is_current { <path class="traveler" d={@path} pathLength="1"/> }
  </g>
}

pub view ArrowHead(link: Link) {
  live highlight = spotlight.highlights.arrows.get(link.id) else Highlight {}

  <path class="head tone-{@highlight.tone.name}" d={link.curve.arrowhead()}/>
}

pub view ArrowLabel(link: Link) {
  live highlight = spotlight.highlights.arrows.get(link.id) else Highlight {}

  arrow = link.arrow
  (from, to) = (document.current.name_of(arrow.from), document.current.name_of(arrow.to))

  <Selectable
    piece={:arrow(link.id)}
    frame={link.label}
    class="label tone-{@highlight.tone.name}"
    class.current={@highlight.is_current}
    aria-label="{arrow.event} from {from} to {to}"
  >
    <title>"{arrow.event} / {arrow.response}"</title>
    <Outline frame={link.label} radius={8.0}/>
    <LabelText event={arrow.event} response={arrow.response} center={link.label.center}/>
    if not @highlight.steps.is_empty() {
      <TagPill tag={steps_on_label(link.label, @highlight.steps)}/>
    }
  </Selectable>
}

pub view NoteLabel(event: Str, remark: Str, frame: Frame) {
  <g class="note">
    <Outline frame={frame} radius={8.0}/>
    <LabelText event={event} response={remark} center={frame.center}/>
  </g>
}

view LabelText(event: Str, response: Str, center: Point) {
  live event_lines = lines_of(event)
  live response_lines = lines_of(response)

  <Lines
    class="event"
    lines={@event_lines}
    font={:event}
    x={center.x}
    y={center.y - Font.response.height_of(@response_lines) / 2.0}
  />
  <Lines
    class="response"
    lines={@response_lines}
    font={:response}
    x={center.x}
    y={center.y + Font.event.height_of(@event_lines) / 2.0}
  />
}

// The lines are centered on the point, as a block.
view Lines(lines: [Text], font: Font, x: F64, y: F64, ...text) {
  top = y - font.height_of(lines) / 2.0
  <text ...>
    for at, line in lines key at {
      <tspan x={x} y={top + (F64(at) + 0.5) * font.line_height}>{line}</tspan>
    }
  </text>
}

// A piece is selected by a click or by the Tab key. Enter opens its form, and the arrow keys move
// it.
view Selectable(piece: Piece, frame: Frame, children: view(), ...g) {
  <g
    role="button"
    tabindex="0"
    class.selected={editor.selected == piece}
    on.pointerdown={pointer.touch(:piece(piece))}
    on.focus={editor.select(piece)}
    on.keydown.enter.prevent={editor.begin_editing(piece)}
    on.keydown.left.prevent={editor.nudge(piece, -1.0, 0.0)}
    on.keydown.right.prevent={editor.nudge(piece, 1.0, 0.0)}
    on.keydown.up.prevent={editor.nudge(piece, 0.0, -1.0)}
    on.keydown.down.prevent={editor.nudge(piece, 0.0, 1.0)}
    on.keyup={if event.key == "Tab" or event.key.starts_with("Arrow") { camera.pan_to(frame) }}
    ...
  >
    children()
  </g>
}

view TagPill(tag: Tag, ...g) {
  <g class="tag" ...>
    <Outline frame={tag.frame} radius={tag.radius}/>
    <text x={tag.frame.center.x} y={tag.frame.center.y}>{tag.text}</text>
  </g>
}

pub view Outline(frame: Frame, radius: F64) {
  <rect x={frame.left()} y={frame.top()} width={frame.width} height={frame.height} rx={radius}/>
}
