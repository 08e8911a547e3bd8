// The document that a tester draws, and the edits that can be made to it.
import json { Json }
import ./compare { compare }
import ./labels { is_same_name, name_key, tidy }
import ./machine { Arrow, ArrowId, StateId, replies }
import ./merge { keeps_replies, merged, survivor }

// Whole pixels, so that a saved position can't be infinite or not a number.
pub data Spot is Json { x: i32, y: i32 }

// `ignored` has the events that the tester has said this state leaves unhandled on purpose.
pub data State is Json { name: Text, at: Spot, ignored: List<Text> = [] }

// A mark counts however it's spelled, since its event may have been respelled after it was made.
pub spec fn State.ignores(self, event: Str) -> Bool {
  any mark in @ignored { is_same_name(mark, event) }
}

fn State.stop_ignoring(edit self, event: Str) {
  key = name_key(event)
  @ignored.retain(mark => name_key(mark) != key)
}

pub table Refusal | message: Str {
  blank_name      | "Give the state a name."
  name_taken      | "Another state already has that name."
  blank_event     | "Name the event that sets off this arrow."
  blank_response  | "Say what response a tester should see."
  missing_state   | "That state isn't in the diagram."
  not_alike       | "Those states don't respond alike."
}

pub type Diagram {
  pub readonly title: Text = "",
  pub readonly states: Map<StateId, State> = Map(),
  pub readonly arrows: List<Arrow> = [],
  pub readonly start: StateId? = none,
  // Where a label has been dragged to, measured from halfway between its arrow's states.
  pub readonly bends: Map<ArrowId, Spot> = Map(),
}
  // No arrow dangles, and no two share an id.
  claim every arrow in @arrows { @states.has(arrow.from) and @states.has(arrow.to) }
  // allow(slow-guard): A diagram that's drawn by hand has a few hundred arrows at most.
  claim every later in 0..@arrows.size {
    every earlier in 0..later { @arrows[earlier].id != @arrows[later].id }
  }
  // There's a start whenever there's a state.
  claim if @start is some(start) { @states.has(start) } else { @states.size == 0 }

pub Diagram is Json

pub fn Diagram.new() -> Diagram { Diagram {} }

pub fn Diagram.shown_title(self) -> Str {
  if @title.is_empty() { "Untitled feature" } else { @title }
}

pub fn Diagram.name_of(self, id: StateId) -> Text { @states.get(id)?.name else "" }

pub fn Diagram.state_named(self, name: Str) -> StateId? {
  key = name_key(name)
  for id, state in @states {
    if name_key(state.name) == key { return id }
  }

  none
}

pub fn Diagram.arrow(self, id: ArrowId) -> Arrow? { @arrows.first_where(arrow => arrow.id == id) }

// Each event that's on some arrow, once, in the order they were drawn.
pub fn Diagram.events(self) -> List<Text> {
  claim every arrow in @arrows { result.has(arrow.event) }
  claim every event in result {
    any arrow in @arrows { arrow.event == event }
  }

  var events = List<Text>()
  for arrow in @arrows {
    if not events.has(arrow.event) { events.push(arrow.event) }
  }

  events
}

pub fn Diagram.retitle(edit self, title: Str) { @title = tidy(title) }

// The first state becomes the start.
pub fn Diagram.add_state(edit self, name: Str, at: Spot) -> StateId {
  id = unused_id(Set.of(@states.keys()))
  state = State { name: @checked_name(id, name), at }
  @states[id] = state
  if @start is none { @start = id }
  id
}

pub fn Diagram.rename_state(edit self, id: StateId, name: Str) {
  if not @states.has(id) { fail Refusal.missing_state }
  checked = @checked_name(id, name)
  @states[id].name = checked
}

pub fn Diagram.move_state(edit self, id: StateId, to: Spot) {
  if edit @states.get(id) is some(state) { state.at = to }
}

pub fn Diagram.set_start(edit self, id: StateId) {
  if @states.has(id) { @start = id }
}

pub fn Diagram.set_ignored(edit self, id: StateId, event: Str, is_ignored: Bool) {
  if edit @states.get(id) is some(state) {
    state.stop_ignoring(event)
    if is_ignored { state.ignored.push(event) }
  }
}

// Its arrows go with it. If it was the start, the oldest state takes over.
pub fn Diagram.remove_state(edit self, id: StateId) {
  @arrows.retain(arrow => arrow.from != id and arrow.to != id)
  @states.retain((other, _) => other != id)
  if @start == id { @start = @states.keys().first() }
}

// Folds `gone` into `kept`, if they respond alike.
pub fn Diagram.merge(edit self, kept: StateId, gone: StateId) {
  claim if fails { identical(self, old self) }
  claim if succeeds {
    every id: StateId { @states.has(id) == (id != gone and (old @states).has(id)) }
  }

  // No tester could notice a merge, whatever state they began in and whatever events they sent.
  claim if succeeds and old @start is some(start) { @start == survivor(start, kept, gone) }
  claim if succeeds {
    every state: StateId {
      every events: List<Text> {
        replies(@arrows, survivor(state, kept, gone), events) == replies(old @arrows, state, events)
      }
    }
  }

  if not @states.has(kept) or not @states.has(gone) { fail Refusal.missing_state }
  if kept == gone or compare(@arrows, kept, gone) is not :alike { fail Refusal.not_alike }
  arrows = merged(@arrows, kept, gone)
  prove every state: StateId {
    every events: List<Text> {
      replies(arrows, survivor(state, kept, gone), events) == replies(@arrows, state, events)
    }
  } by {
    keeps_replies(@arrows, arrows, kept, gone, state, events)
  }

  for arrow in @arrows {
    if arrow.to == gone { _ = @bends.swap_remove(arrow.id) }
  }

  @arrows = arrows
  @states.retain((id, _) => id != gone)
  if @start == gone { @start = kept }
}

pub fn Diagram.unused_arrow_id(self) -> ArrowId {
  unused_id(Set.of(@arrows.map(arrow => arrow.id)))
}

// Adds an arrow, or replaces the one that has its id. An event that differs from a known one only
// in its capitals or spaces is spelled as that one is, so that a slip can't hide a conflict.
pub fn Diagram.put_arrow(edit self, typed: Arrow) {
  if not @states.has(typed.from) or not @states.has(typed.to) { fail Refusal.missing_state }
  key = name_key(typed.event)
  known = @arrows.first_where(other => other.id != typed.id and name_key(other.event) == key)
  arrow = Arrow {
    ..typed,
    event: known?.event else tidy(typed.event),
    response: tidy(typed.response),
  }

  if arrow.event.is_blank() { fail Refusal.blank_event }
  if arrow.response.is_blank() { fail Refusal.blank_response }

  // If the arrow is deleted later, its event should be flagged again.
  @states[arrow.from].stop_ignoring(arrow.event)
  keeps_its_ends = @arrow(arrow.id) is some(was) and was.from == arrow.from and was.to == arrow.to
  if not keeps_its_ends { _ = @bends.swap_remove(arrow.id) }
  if @arrows.find_where(other => other.id == arrow.id) is some(at) {
    @arrows[at] = arrow
  } else {
    @arrows.push(arrow)
  }
}

// Adds an arrow between the states that have these names.
pub fn Diagram.connect(
  edit self,
  from_name: Str,
  event: Str,
  response: Str,
  to_name: Str,
) -> ignorable ArrowId {
  from = @state_named(from_name) else fail Refusal.missing_state
  to = @state_named(to_name) else fail Refusal.missing_state
  id = @unused_arrow_id()
  @put_arrow(Arrow { id, from, event, response, to })
  id
}

pub fn Diagram.remove_arrow(edit self, id: ArrowId) { @arrows.retain(arrow => arrow.id != id) }

// With no bend, an arrow finds its own way round the boxes.
pub fn Diagram.bend_arrow(edit self, id: ArrowId, bend: Spot?) {
  if bend is some(offset) { @bends[id] = offset } else { _ = @bends.swap_remove(id) }
}

fn Diagram.checked_name(self, id: StateId, name: Str) -> Text {
  if tidy(name).is_blank() { fail Refusal.blank_name }
  if @state_named(name) is some(owner) and owner != id { fail Refusal.name_taken }
  tidy(name)
}

fn unused_id(used: Set<Int>) -> Int {
  var id = 1
  while used.has(id) { id += 1 }
  id
}
