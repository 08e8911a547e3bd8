// The boxes, arrows and labels of the diagram.
import ../drawing/geometry { Frame }
import ../drawing/scene { Link, Node, shortened }
import ../state/document
import ../state/editor { Piece }

pub view StateBox(node: Node) {
  frame = node.frame

  <Selectable piece={:state(node.id)} class="state" aria-label="State {node.name}">
    <title>{node.name}</title>
    <Outline frame={frame} radius={12}/>
    <text class="name" x={frame.center.x} y={frame.center.y}>{shortened(node.name)}</text>
    if document.current.start == node.id {
      <g class="start" transform="translate({frame.left()} {frame.center.y})">
        <circle cx="-32" r="6"/>
        <path d="M -32 -1 H -11 V -5.5 L -1 0 L -11 5.5 V 1 H -32 Z"/>
      </g>
    }
  </Selectable>
}

pub view ArrowLine(link: Link) {
  <g class="arrow">
    <path class="line" d={link.curve.svg()}/>
    <path class="head" d={link.curve.arrowhead()}/>
  </g>
}

pub view ArrowLabel(link: Link) {
  (arrow, center) = (link.arrow, link.label.center)
  (from, to) = (document.current.name_of(arrow.from), document.current.name_of(arrow.to))

  <Selectable piece={:arrow(link.id)} class="label" aria-label="{arrow.event} from {from} to {to}">
    <title>"{arrow.event} / {arrow.response}"</title>
    <Outline frame={link.label} radius={8}/>
    <text class="event" x={center.x} y={center.y - 8.0}>{shortened(arrow.event)}</text>
    <text class="response" x={center.x} y={center.y + 8.0}>{shortened(arrow.response)}</text>
  </Selectable>
}

// A piece is selected by a click or by the Tab key, and Enter opens its form.
view Selectable(piece: Piece, children: view(), ...g) {
  <g
    role="button"
    tabindex="0"
    class.selected={editor.selected == piece}
    on.focus={editor.select(piece)}
    on.keydown.enter.prevent={editor.begin_editing(piece)}
    ...
  >
    children()
  </g>
}

view Outline(frame: Frame, radius: Int) {
  <rect x={frame.left()} y={frame.top()} width={frame.width} height={frame.height} rx={radius}/>
}
