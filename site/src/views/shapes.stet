// The boxes, arrows and labels of the diagram.
import ../drawing/geometry { Frame }
import ../drawing/scene { Link, Node, shortened }
import ../state/document
import ../state/dragging
import ../state/editor { Piece }

pub view StateBox(node: Node) {
  frame = node.frame

  <Selectable
    piece={:state(node.id)}
    class="state"
    on.pointerdown={dragging.touch(:state(node.id))}
    aria-label="State {node.name}"
  >
    <title>{node.name}</title>
    <Outline frame={frame} radius={12}/>
    <text class="name" x={frame.center.x} y={frame.center.y}>{shortened(node.name)}</text>
    if document.current.start == node.id {
      <g class="start" transform="translate({frame.left()} {frame.center.y})">
        <circle cx="-32" r="6"/>
        <path d="M -32 -1 H -11 V -5.5 L -1 0 L -11 5.5 V 1 H -32 Z"/>
      </g>
    }
    <g
      class="handle"
      transform="translate({frame.right()} {frame.bottom() - 4.0})"
      on.pointerdown={dragging.touch(:handle(node.id))}
    >
      <title>"Drag to draw an arrow"</title>
      <circle r="11"/>
      <path d="M -5 0 H 5 M 1 -4 L 5 0 L 1 4"/>
    </g>
  </Selectable>
}

pub view ArrowLine(link: Link) {
  <g class="arrow" on.pointerdown={dragging.touch(:label(link.id))}>
    <path class="reach" d={link.curve.svg()}/>
    <path class="line" d={link.curve.svg()}/>
    <path class="head" d={link.curve.arrowhead()}/>
  </g>
}

pub view ArrowLabel(link: Link) {
  (arrow, center) = (link.arrow, link.label.center)
  (from, to) = (document.current.name_of(arrow.from), document.current.name_of(arrow.to))

  <Selectable
    piece={:arrow(link.id)}
    class="label"
    on.pointerdown={dragging.touch(:label(link.id))}
    aria-label="{arrow.event} from {from} to {to}"
  >
    <title>"{arrow.event} / {arrow.response}"</title>
    <Outline frame={link.label} radius={8}/>
    <text class="event" x={center.x} y={center.y - 8.0}>{shortened(arrow.event)}</text>
    <text class="response" x={center.x} y={center.y + 8.0}>{shortened(arrow.response)}</text>
  </Selectable>
}

// A piece is selected by a click or by the Tab key, and Enter opens its form.
view Selectable(piece: Piece, children: view(), ...g) {
  <g
    role="button"
    tabindex="0"
    class.selected={editor.selected == piece}
    on.focus={editor.select(piece)}
    on.keydown.enter.prevent={editor.begin_editing(piece)}
    ...
  >
    children()
  </g>
}

pub view Outline(frame: Frame, radius: Int) {
  <rect x={frame.left()} y={frame.top()} width={frame.width} height={frame.height} rx={radius}/>
}
