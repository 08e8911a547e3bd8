// The diagram that's open, which is saved in the browser at every change, and its Undo history.
import storage
import extra/undo { History }
import widgets/toasts
import ../rules/diagram { Diagram, Refusal }
import ../rules/examples { Example }
import ../rules/machine { Arrow, StateId }

// This area outlasts a crash, which can cost the usual one its last minute of saves.
live saved = storage.slot(
  "diagram",
  Example.order.diagram(),
  area: :unsent,
  on.outside_change: forget_history(),
)

// Earlier versions used the usual area, so that's where the diagram is until it's next edited.
live old_save =
  storage.slot("diagram", Example.order.diagram(), on.outside_change: forget_history())

live uses_old_save = @saved.found is none and not @saved.is_unreadable

var history = History<Diagram>.new(max_steps: 200)

pub live current: Diagram = if @uses_old_save { @old_save.value } else { @saved.value }

// The slower analyses read only these, so that moving a box doesn't set them off again.
pub live arrows: List<Arrow> = @current.arrows
pub live start: StateId? = @current.start

pub live is_unreadable = if @uses_old_save { @old_save.is_unreadable } else { @saved.is_unreadable }
pub live is_unsaved = @saved.has_failed
pub live can_undo = @history.can_undo()
pub live can_redo = @history.can_redo()

// Counts the times that the whole diagram has been swapped, after which an id that the page was
// holding may stand for something else.
pub var swaps = 0

// Counts the times that an event has been renamed, which rewords all that has been worked out from
// the diagram, and changes none of it.
pub var renames = 0

// Makes an edit as one step of Undo. If the edit fails partway, none of it is kept. Returns false
// if it was dropped for another tab's.
pub fn change<E>(make_edit: fn(edit Diagram) fails E) -> ignorable Bool fails E {
  var next = copy @current
  make_edit(edit next)
  if next == @current { return true }
  @history.record(@current)
  save(next)
}

pub fn rename_event(event: Str, name: Str) fails Refusal {
  if change((edit it) => it.rename_event(event, name)) { @renames += 1 }
}

pub fn replace_with(diagram: Diagram) {
  change((edit it) => it = copy diagram)
  @swaps += 1
}

pub fn undo() {
  var earlier = copy @current
  if @history.undo(edit earlier) { swap_in(earlier) }
}

pub fn redo() {
  var later = copy @current
  if @history.redo(edit later) { swap_in(later) }
}

fn swap_in(diagram: Diagram) {
  _ = save(diagram)
  @swaps += 1
}

// A tab that was asleep may not have heard of another's saves. Then its own is dropped, since it
// was made from an older diagram.
fn save(diagram: Diagram) -> Bool {
  shown = copy @current
  @saved.read_again()
  if @current != shown {
    toasts.show(
      "Another tab had changed the diagram, so that wasn't done. This is the latest.",
      kind: :error,
    )
    return false
  }

  @saved.set(diagram)
  true
}

// Another tab has changed the diagram, and an Undo here would erase its work.
fn forget_history() {
  @history.clear()
  @swaps += 1
}
