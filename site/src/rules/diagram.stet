// The document that a tester draws, and the edits that can be made to it.
import json { Json }
import ./labels { appearance, is_same_name, looks_blank, looks_same, name_key, tidy }
import ./machine { Arrow, ArrowId, StateId }
import ./renaming { is_renaming, renamed }
import ./saved { Saved }

part merge, merge_proof

// Whole pixels, so that a saved position can't be infinite or not a number.
pub data Spot is Json { x: i32, y: i32 }

// `ignored` has the events that the tester has said this state leaves unhandled on purpose.
pub data State is Json { name: Text, at: Spot, ignored: List<Text> = [] }

// A mark counts however it's spelled, since its event may have been respelled after it was made.
pub spec fn State.ignores(self, event: Str) -> Bool {
  any mark in @ignored { is_same_name(mark, event) }
}

fn State.stop_ignoring(edit self, event: Str) {
  claim sets_only_mark(old self, self, event, false)
  claim @ignored == (old @ignored).filter(mark => not is_same_name(mark, event))

  key = name_key(event)
  @ignored.retain(mark => name_key(mark) != key)
}

// A mark that's left from an earlier event called `name` goes, or it would hide a flag of this one.
fn State.rename_marks(edit self, event: Str, name: Str) {
  claim renames_only_mark(old self, self, event, name)

  (old_key, new_key) = (name_key(event), name_key(name))
  var marks = List<Text>()
  for mark in @ignored {
    key = name_key(mark)
    if key == old_key { marks.push(name) } else if key != new_key { marks.push(mark) }
  }

  @ignored = marks
}

pub table Refusal | message: Str {
  blank_name      | "Give the state a name."
  name_taken      | "Another state already has that name."
  blank_event     | "Name the event that sets off this arrow."
  blank_response  | "Say what response a tester should see."
  unnamed_event   | "Give the event a name."
  event_taken     | "Another event already has that name."
  missing_event   | "That event isn't in the diagram."
  missing_state   | "That state isn't in the diagram."
  not_alike       | "Those states don't respond alike."
}

pub type Diagram {
  pub readonly title: Text = "",
  pub readonly states: Map<StateId, State> = Map(),
  pub readonly arrows: List<Arrow> = [],
  pub readonly start: StateId? = none,
  // Where a label has been dragged to, measured from halfway between its arrow's states.
  pub readonly bends: Map<ArrowId, Spot> = Map(),
}
  // No arrow dangles, and no two share an id.
  claim every arrow in @arrows { @states.has(arrow.from) and @states.has(arrow.to) }
  claim every later in 0..@arrows.size {
    every earlier in 0..later { @arrows[earlier].id != @arrows[later].id }
  }
  // There's a start whenever there's a state.
  claim if @start is some(start) { @states.has(start) } else { @states.size == 0 }
  // No label is blank.
  claim every _, state in @states { not looks_blank(state.name) }
  claim every arrow in @arrows {
    not looks_blank(arrow.event) and not looks_blank(arrow.response)
  }
  // Each state has a name of its own, which a file and an exported script go by.
  claim every id, state in @states {
    every other_id, other in @states { id == other_id or not is_same_name(state.name, other.name) }
  }
  // Each event has one spelling, so the analyses can compare arrows' events exactly.
  claim every arrow in @arrows {
    every other in @arrows {
      arrow.event == other.event or not is_same_name(arrow.event, other.event)
    }
  }
  // Responses that differ look different, so a tester can see what tells two states apart.
  claim every arrow in @arrows {
    every other in @arrows {
      arrow.response == other.response or not looks_same(arrow.response, other.response)
    }
  }

pub Diagram is StandIn {
  fn stand_in(self) -> Saved {
    Saved { title: @title, states: @states, arrows: @arrows, start: @start, bends: @bends }
  }

  fn from_stand_in(take saved: Saved) -> Diagram? { saved.restored() }
}

pub fn Diagram.new() -> Diagram { Diagram {} }

pub fn Diagram.shown_title(self) -> Str {
  if @title.is_empty() { "Untitled feature" } else { @title }
}

pub fn Diagram.name_of(self, id: StateId) -> Text { @states.get(id)?.name else "" }

pub fn Diagram.state_named(self, name: Str) -> StateId? {
  // So a state's own name always leads back to it.
  claim every id, state in @states { (result == id) == is_same_name(state.name, name) }
  claim if result is some(id) { @states.has(id) }

  key = name_key(name)
  for id, state in @states {
    if name_key(state.name) == key { return id }
  }

  none
}

pub fn Diagram.arrow(self, id: ArrowId) -> Arrow? { @arrows.first_where(arrow => arrow.id == id) }

// Each event that's on some arrow, once, in the order they were drawn.
pub fn Diagram.events(self) -> List<Text> {
  claim every arrow in @arrows { result.has(arrow.event) }
  claim every event in result {
    any arrow in @arrows { arrow.event == event }
  }

  var events = List<Text>()
  for arrow in @arrows {
    if not events.has(arrow.event) { events.push(arrow.event) }
  }

  events
}

pub fn Diagram.retitle(edit self, title: Str) {
  claim identical(self, Diagram { ..old self, title: tidy(title) })

  @title = tidy(title)
}

// The first state becomes the start.
pub fn Diagram.add_state(edit self, name: Str, at: Spot) -> StateId {
  claim succeeds
    == (not looks_blank(tidy(name))
      and every _, state in old @states { not is_same_name(state.name, tidy(name)) })
  claim if fails { identical(self, old self) }
  claim if succeeds {
    not (old @states).has(result) and @states.get(result) == State { name: tidy(name), at }
  }

  claim if succeeds { @states.keys() == (old @states).keys() + [result] }
  claim if succeeds { @start == (old @start else result) }
  claim every id, state in old @states { @states.get(id) == state }
  claim identical(self, Diagram { ..old self, states: @states, start: @start })

  id = unused_id(Set.of(@states.keys()))
  @put_state(id, State { name, at })
  id
}

// Adds a state, or replaces the one that has its id.
pub fn Diagram.put_state(edit self, id: StateId, typed: State) {
  claim if fails { identical(self, old self) }
  claim if succeeds { @states.get(id) == State { ..typed, name: tidy(typed.name) } }
  claim keeps_other_states(old self, self, id)
  claim if succeeds {
    identical(self, Diagram { ..old self, states: @states, start: old @start else id })
  }

  state = State { ..typed, name: @checked_name(id, typed.name) }
  @states[id] = state
  if @start is none { @start = id }
}

pub fn Diagram.rename_state(edit self, id: StateId, name: Str) {
  claim succeeds
    == ((old @states).has(id)
      and not looks_blank(tidy(name))
      and every other, state in old @states {
        other == id or not is_same_name(state.name, tidy(name))
      })

  claim if fails { identical(self, old self) }
  claim if succeeds {
    @states.get(id) == State { ..old @states[id], name: tidy(name) }
  }

  claim changes_only_state(old self, self, id)

  if not @states.has(id) { fail Refusal.missing_state }
  checked = @checked_name(id, name)
  @states[id].name = checked
}

pub fn Diagram.move_state(edit self, id: StateId, to: Spot) {
  claim if (old @states).get(id) is some(was) { @states.get(id) == State { ..was, at: to } }
  claim changes_only_state(old self, self, id)

  if edit @states.get(id) is some(state) { state.at = to }
}

pub fn Diagram.set_start(edit self, id: StateId) {
  claim @start == if @states.has(id) { some(id) } else { old @start }
  claim identical(self, Diagram { ..old self, start: @start })

  if @states.has(id) { @start = id }
}

// A state can't ignore a blank event, or one that it has an arrow for.
pub fn Diagram.set_ignored(edit self, id: StateId, event: Str, is_ignored: Bool) {
  spec is_allowed = not looks_blank(event)
    and every arrow in old @arrows { arrow.from != id or not is_same_name(arrow.event, event) }
  claim if (old @states).get(id) is some(was) {
    @states.get(id) is some(now) and sets_only_mark(was, now, event, is_ignored and is_allowed)
  }

  claim changes_only_state(old self, self, id)

  key = name_key(event)
  is_handled = @arrows.any(arrow => arrow.from == id and name_key(arrow.event) == key)
  if edit @states.get(id) is some(state) {
    state.stop_ignoring(event)
    if is_ignored and not is_handled and not looks_blank(event) { state.ignored.push(event) }
  }
}

// Its arrows go with it. If it was the start, the oldest state takes over.
pub fn Diagram.remove_state(edit self, id: StateId) {
  claim loses_only_state(old self, self, id)
  claim @arrows == (old @arrows).filter(arrow => arrow.from != id and arrow.to != id)
  claim @start == if old @start == id { @states.keys().first() } else { old @start }
  claim identical(self, Diagram { ..old self, states: @states, arrows: @arrows, start: @start })

  @arrows.retain(arrow => arrow.from != id and arrow.to != id)
  @states.retain((other, _) => other != id)
  if @start == id { @start = @states.keys().first() }
}

pub fn Diagram.unused_arrow_id(self) -> ArrowId {
  claim every arrow in @arrows { arrow.id != result }

  unused_id(Set.of(@arrows.map(arrow => arrow.id)))
}

// Adds an arrow, or replaces the one that has its id.
pub fn Diagram.put_arrow(edit self, typed: Arrow) {
  claim succeeds
    == ((old @states).has(typed.from)
      and (old @states).has(typed.to)
      and not looks_blank(tidy(typed.event))
      and not looks_blank(tidy(typed.response)))
  claim if fails { identical(self, old self) }

  // It takes the old one's place in the list, or else goes last.
  claim if succeeds and as_stored(old @arrows, typed) returns arrow {
    match (old @arrows).find_where(other => other.id == typed.id) {
      some(at) => @arrows == (old @arrows).with_item_at(at, arrow)
      none => @arrows == old @arrows + [arrow]
    }
  }

  // Beyond that, its state stops ignoring the event, and it loses its bend if an end has moved.
  claim if succeeds {
    sets_only_mark((old @states)[typed.from], @states[typed.from], tidy(typed.event), false)
  }

  claim keeps_other_states(old self, self, typed.from) and @states.keys() == (old @states).keys()
  spec stays_put = any was in old @arrows {
    was.id == typed.id and was.from == typed.from and was.to == typed.to
  }

  claim if succeeds {
    every id: ArrowId {
      @bends.get(id) == if id != typed.id or stays_put { (old @bends).get(id) } else { none }
    }
  }

  claim @title == old @title and @start == old @start

  if not @states.has(typed.from) or not @states.has(typed.to) { fail Refusal.missing_state }
  if looks_blank(tidy(typed.event)) { fail Refusal.blank_event }
  if looks_blank(tidy(typed.response)) { fail Refusal.blank_response }
  arrow = as_stored(@arrows, typed)

  // If the arrow is deleted later, its event should be flagged again.
  @states[arrow.from].stop_ignoring(arrow.event)
  keeps_its_ends = @arrow(arrow.id) is some(was) and was.from == arrow.from and was.to == arrow.to
  if not keeps_its_ends { _ = @bends.swap_remove(arrow.id) }
  if @arrows.find_where(other => other.id == arrow.id) is some(at) {
    @arrows[at] = arrow
  } else {
    @arrows.push(arrow)
  }
}

// An event or a response that another arrow has is spelled as it is there, so that a slip can't
// hide a conflict, or tell two states apart.
pub fn as_stored(arrows: [Arrow], typed: Arrow) -> Arrow {
  claim result == Arrow { ..typed, event: result.event, response: result.response }
  claim is_same_name(result.event, tidy(typed.event))
  claim result.event == tidy(typed.event)
    or any other in arrows { other.id != typed.id and other.event == result.event }
  claim looks_same(result.response, tidy(typed.response))
  claim result.response == tidy(typed.response)
    or any other in arrows { other.id != typed.id and other.response == result.response }

  (event, response) = (tidy(typed.event), tidy(typed.response))
  (key, look) = (name_key(event), appearance(response))
  with_event = arrows.first_where(other => other.id != typed.id and name_key(other.event) == key)
  with_response =
    arrows.first_where(other => other.id != typed.id and appearance(other.response) == look)
  Arrow {
    ..typed,
    event: with_event?.event else event,
    response: with_response?.response else response,
  }
}

// Adds an arrow between the states that have these names.
pub fn Diagram.connect(
  edit self,
  from_name: Str,
  event: Str,
  response: Str,
  to_name: Str,
) -> ignorable ArrowId {
  claim if fails { identical(self, old self) }
  claim if succeeds {
    @arrows.last() is some(added)
      and @arrows == old @arrows + [added]
      and added.id == result
      and is_same_name(@states[added.from].name, from_name)
      and is_same_name(added.event, tidy(event))
      and looks_same(added.response, tidy(response))
      and is_same_name(@states[added.to].name, to_name)
  }

  from = @state_named(from_name) else fail Refusal.missing_state
  to = @state_named(to_name) else fail Refusal.missing_state
  id = @unused_arrow_id()

  // So the arrow goes last, and replaces none.
  prove @arrows.find_where(other => other.id == id) is none
  spec before = @arrows
  @put_arrow(Arrow { id, from, event, response, to })
  prove @arrows.size == before.size + 1 and @arrows[..before.size] == before
  id
}

pub fn Diagram.remove_arrow(edit self, id: ArrowId) {
  claim @arrows == (old @arrows).filter(arrow => arrow.id != id)
  claim identical(self, Diagram { ..old self, arrows: @arrows })

  @arrows.retain(arrow => arrow.id != id)
}

// Renames an event on all of its arrows, and in the states that ignore it.
pub fn Diagram.rename_event(edit self, event: Str, typed: Str) {
  claim succeeds
    == ((any arrow in old @arrows { arrow.event == event })
      and not looks_blank(tidy(typed))
      and every arrow in old @arrows {
        arrow.event == event or not is_same_name(arrow.event, tidy(typed))
      })

  claim if fails { identical(self, old self) }
  claim if succeeds {
    @arrows.size == (old @arrows).size and every at, was in old @arrows {
      @arrows[at] == if was.event == event { Arrow { ..was, event: tidy(typed) } } else { was }
    }
  }

  claim if succeeds { is_renaming(old self, self, event, tidy(typed)) }
  claim identical(self, Diagram { ..old self, states: @states, arrows: @arrows })

  name = tidy(typed)
  if not @arrows.any(arrow => arrow.event == event) { fail Refusal.missing_event }
  if looks_blank(name) { fail Refusal.unnamed_event }
  key = name_key(name)
  if @events().any(other => other != event and name_key(other) == key) { fail Refusal.event_taken }

  // Respelling the marks alone would make a step of Undo that shows nothing.
  if name == event { return }

  @arrows = renamed(@arrows, event, name)
  spec before = @states
  for _, edit state in @states {
    invariant every id, was in before {
      @states.get(id) is some(now)
        and if _rest.has(id) { now == was } else { renames_only_mark(was, now, event, name) }
    }

    state.rename_marks(event, name)
  }
}

// With no bend, an arrow finds its own way round the boxes.
pub fn Diagram.bend_arrow(edit self, id: ArrowId, bend: Spot?) {
  claim @bends.get(id) == bend
  claim every other: ArrowId { other == id or @bends.get(other) == (old @bends).get(other) }
  claim identical(self, Diagram { ..old self, bends: @bends })

  if bend is some(offset) { @bends[id] = offset } else { _ = @bends.swap_remove(id) }
}

fn Diagram.checked_name(self, id: StateId, name: Str) -> Text {
  if looks_blank(tidy(name)) { fail Refusal.blank_name }
  key = name_key(tidy(name))
  for other, state in @states {
    if other != id and name_key(state.name) == key { fail Refusal.name_taken }
  }

  tidy(name)
}

pub spec fn keeps_other_states(before: Diagram, after: Diagram, id: StateId) -> Bool {
  every other: StateId {
    other == id or after.states.get(other) == before.states.get(other)
  }
}

pub spec fn changes_only_state(before: Diagram, after: Diagram, id: StateId) -> Bool {
  keeps_other_states(before, after, id)
    and after.states.keys() == before.states.keys()
    and after.title == before.title
    and after.arrows == before.arrows
    and after.start == before.start
    and identical(after.bends, before.bends)
}

pub spec fn loses_only_state(before: Diagram, after: Diagram, id: StateId) -> Bool {
  keeps_other_states(before, after, id)
    and after.states.keys() == before.states.keys().filter(other => other != id)
}

pub spec fn sets_only_mark(before: State, after: State, event: Str, is_ignored: Bool) -> Bool {
  after.name == before.name and after.at == before.at and every other: Text {
    after.ignores(other)
      == if is_same_name(other, event) { is_ignored } else { before.ignores(other) }
  }
}

// The state ignores `name` just if it ignored `event`, whose old name is then free.
pub spec fn renames_only_mark(before: State, after: State, event: Str, name: Str) -> Bool {
  after.name == before.name and after.at == before.at and every other: Text {
    after.ignores(other)
      == if is_same_name(other, name) {
        before.ignores(event)
      } else {
        before.ignores(other) and not is_same_name(other, event)
      }
  }
}

fn unused_id(used: Set<Int>) -> Int {
  var id = 1
  while used.has(id) { id += 1 }
  id
}
