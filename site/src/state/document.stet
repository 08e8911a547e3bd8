// The diagram that's open, which is saved in the browser at every change, and its Undo history.
import storage
import ../rules/diagram { Diagram }
import ../rules/examples { Example }

live saved = storage.slot("diagram", Example.order.diagram())

pub live current: Diagram = @saved.value
