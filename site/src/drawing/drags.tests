import ../rules/diagram { Spot }
import ../rules/examples { Example }

// In the order example, state 4 is Paid and arrow 9 is "ship".
const order = Example.order.diagram()

fn dragged(grip: Grip, x: F64, y: F64) -> Drag {
  Drag { ..Drag(grip, Point { x: 0.0, y: 0.0 }, Scene(order)), to: Point { x, y } }
}

fn dropped(drag: Drag) -> Diagram {
  var diagram = copy order
  drag.drop_on(edit diagram)
  diagram
}

test "a box is dropped on the nearest dot, and a label on the nearest pixel" {
  expect dropped(dragged(:piece(:state(4)), 33.0, -7.0)).states[4].at == Spot { x: 380, y: 220 }
  expect dropped(dragged(:piece(:arrow(9)), 33.0, -7.0)).bends.get(9) == Spot { x: 33, y: -7 }
}

test "a press that hasn't moved, a pan and a pulled knob change nothing" {
  drag = each(
    dragged(:piece(:arrow(9)), 0.0, 0.0),
    dragged(:paper, 50.0, 50.0),
    dragged(:handle(4), 50.0, 50.0),
  )

  expect dropped(drag) == order and drag.preview(order, Scene(order)) == order
}

test "a preview has the box where it would be dropped, and frees only its own arrows' labels" {
  drag = dragged(:piece(:state(4)), 0.0, 20.0)
  preview = drag.preview(order, Scene(order))
  expect preview.states == dropped(drag).states
  for arrow in order.arrows {
    expect preview.bends.has(arrow.id) == (arrow.from != 4 and arrow.to != 4)
  }
}
