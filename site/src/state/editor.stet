// What's selected, which form is open, and the edits that come from those.
import ../drawing/drags { dot_spacing, move_piece }
import ../drawing/geometry { Point }
import ../drawing/scene { Piece }
import ../rules/diagram { Refusal, Spot }
import ../rules/findings { Trigger }
import ../rules/machine { Arrow, ArrowId, StateId }
import ./camera
import ./document
import ./layout

// A form with no `id` is for something new.
pub data StateForm { id: StateId? = none, name: Text = "", at: Spot }

// With no `to`, the arrow leads to a new state, which is put at `new_at` or else wherever fits.
pub data ArrowForm {
  id: ArrowId? = none,
  from: StateId,
  event: Text = "",
  response: Text = "",
  to: StateId? = none,
  new_name: Text = "",
  new_at: Spot? = none,
}

pub type Form = state(StateForm) | arrow(ArrowForm) | event(Text)

var picked: Piece? = none
pub var form: Form? = none

pub live selected: Piece? = match @picked {
  some(:state(id)) if document.current.states.has(id) => @picked
  some(:arrow(id)) if document.current.arrow(id) is not none => @picked
  else => none
}

task let_go_of_old_ids {
  restart on document.swaps

  @picked = none
  @form = none
}

pub fn select(piece: Piece?) { @picked = piece }
pub fn open(opened: Form) { @form = opened }
pub fn close_form() { @form = none }

pub fn begin_state() { open(:state(StateForm { at: free_spot(camera.middle()) })) }

// The arrow leaves the selected state, or else the start.
pub fn begin_arrow() {
  from = if @selected is some(:state(id)) { id } else { document.current.start else return }
  open(:arrow(ArrowForm { from }))
}

// An overlooked event is most often refused where it arrives, so its arrow starts out as a loop.
pub fn begin_handling(flag: Trigger) {
  open(:arrow(ArrowForm { from: flag.state, event: flag.event, to: flag.state }))
}

pub fn begin_editing(piece: Piece) {
  match piece {
    :state(id) => {
      state = document.current.states.get(id) else return
      open(:state(StateForm { id, name: state.name, at: state.at }))
    }
    :arrow(id) => {
      Arrow { from, event, response, to, .. } = document.current.arrow(id) else return
      open(:arrow(ArrowForm { id, from, event, response, to }))
    }
  }
}

pub fn begin_renaming_event(id: ArrowId) {
  if document.current.arrow(id) is some(arrow) { open(:event(arrow.event)) }
}

pub fn save_state(filled: StateForm) fails Refusal {
  if filled.id is some(id) {
    document.change((edit it) => it.rename_state(id, filled.name))
  } else {
    document.change((edit it) => _ = it.add_state(filled.name, filled.at))
  }

  show_state(filled.name)
  close_form()
}

pub fn save_arrow(filled: ArrowForm) fails Refusal {
  source = document.current.states.get(filled.from) else fail Refusal.missing_state
  new_at = filled.new_at else free_spot(Point.of(source.at).plus(Point { x: 320.0, y: 0.0 }))
  id = filled.id else document.current.unused_arrow_id()
  document.change((edit it) => {
    to = filled.to else it.add_state(filled.new_name, new_at)
    it.put_arrow(Arrow {
      id,
      from: filled.from,
      event: filled.event,
      response: filled.response,
      to,
    })
  })

  if filled.to is none { show_state(filled.new_name) }
  camera.keep_labels_in_view()
  close_form()
}

pub fn rename_event(event: Str, name: Str) fails Refusal {
  document.rename_event(event, name)
  camera.keep_labels_in_view()
  close_form()
}

pub fn remove(piece: Piece) {
  match piece {
    :state(id) => document.change((edit it) => it.remove_state(id))
    :arrow(id) => document.change((edit it) => it.remove_arrow(id))
  }

  @picked = none
}

pub fn set_start(id: StateId) { document.change((edit it) => it.set_start(id)) }
pub fn unbend(id: ArrowId) { document.change((edit it) => it.bend_arrow(id, none)) }

// Moves a state, or an arrow's label, by some of the paper's dots.
pub fn nudge(piece: Piece, across: F64, down: F64) {
  position = layout.at_rest.place_of(piece)?.position else return
  step = Point { x: across, y: down }.times(dot_spacing)
  document.change((edit it) => move_piece(edit it, piece, position.plus(step)))
}

pub fn set_ignored(triggers: [Trigger], is_ignored: Bool) {
  document.change(
    (edit it) => for trigger in triggers {
      it.set_ignored(trigger.state, trigger.event, is_ignored)
    }
  )
}

fn show_state(name: Str) {
  id = document.current.state_named(name) else return
  @picked = :state(id)
  camera.keep_in_view(Point.of(document.current.states[id].at))
}

fn free_spot(wanted: Point) -> Spot { layout.at_rest.free_place(wanted).snapped(dot_spacing) }
