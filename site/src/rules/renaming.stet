// Renames an event on a diagram's arrows, and proves that this changes no problem or look-alike.
import ./compare { agree_on, respond_alike }
import ./diagram { Diagram, renames_only_mark }
import ./findings { Trigger, conflicts, flagged, ignored, unreachable }
import ./labels { is_same_name }
import ./machine { Arrow, StateId, react, replies }
import ./routes { end_of, is_reachable, is_route }

pub fn renamed(arrows: [Arrow], event: Str, name: Str) -> List<Arrow> {
  arrows.map(arrow => if arrow.event == event { Arrow { ..arrow, event: name } } else { arrow })
}

// `after` is `before` with one of its events under a name that no other has. The rest of this file
// says what follows from that.
pub spec fn is_renaming(before: Diagram, after: Diagram, event: Text, name: Text) -> Bool {
  (any arrow in before.arrows { arrow.event == event })
    and (every arrow in before.arrows {
      arrow.event == event or not is_same_name(arrow.event, name)
    })
    and after.arrows == renamed(before.arrows, event, name)
    and after.start == before.start
    and after.states.keys() == before.states.keys()
    and every id, was in before.states {
      after.states.get(id) is some(now) and renames_only_mark(was, now, event, name)
    }
}

// What a tester sends in place of `sent` after the rename. The two names trade places, so that it's
// its own inverse, and the old one means as little as the new one did.
pub fn swapped(sent: Text, event: Text, name: Text) -> Text {
  if sent == event { name } else if sent == name { event } else { sent }
}

// Each event is flagged, ignored or in conflict in just the states where it was.
pub proof fn keeps_flags(before: Diagram, after: Diagram, event: Text, name: Text, was: Trigger) {
  require is_renaming(before, after, event, name)

  spec now = Trigger { state: was.state, event: swapped(was.event, event, name) }
  claim if flagged(before) returns earlier and flagged(after) returns later {
    later.has(now) == earlier.has(was)
  }

  claim if ignored(before) returns earlier and ignored(after) returns later {
    later.has(now) == earlier.has(was)
  }

  claim if conflicts(before.arrows) returns earlier and conflicts(after.arrows) returns later {
    later.has(now) == earlier.has(was)
  }

  keeps_reaction(before.arrows, event, name, was.state, was.event)
  keeps_events(before.arrows, event, name, was.event)
  if before.states.has(was.state) and has_event(before.arrows, was.event) {
    prove after.states[was.state].ignores(now.event) == before.states[was.state].ignores(was.event)
  }

  prove after.states.has(was.state) == before.states.has(was.state)
}

pub proof fn keeps_unreachable(
  before: Diagram,
  after: Diagram,
  event: Text,
  name: Text,
  state: StateId,
) {
  require is_renaming(before, after, event, name)
  claim if unreachable(before) returns earlier and unreachable(after) returns later {
    later.has(state) == earlier.has(state)
  }

  if before.start is some(start) {
    undoes(before.arrows, event, name)
    keeps_reach(before.arrows, event, name, start, state)
    keeps_reach(after.arrows, name, event, start, state)
  }
}

// A tester who uses the new name sees what they did, whatever they send and wherever they begin. So
// the same states are alike.
pub proof fn keeps_behavior(
  before: Diagram,
  after: Diagram,
  event: Text,
  name: Text,
  a: StateId,
  b: StateId,
) {
  require is_renaming(before, after, event, name)
  claim every events: List<Text> {
    replies(after.arrows, a, events.map(sent => swapped(sent, event, name)))
      == replies(before.arrows, a, events)
  }

  claim respond_alike(after.arrows, a, b) == respond_alike(before.arrows, a, b)

  prove every events: List<Text> {
    replies(after.arrows, a, events.map(sent => swapped(sent, event, name)))
      == replies(before.arrows, a, events)
  } by {
    keeps_replies(before.arrows, event, name, a, events)
  }

  // Neither the rename nor its undoing makes two states alike.
  undoes(before.arrows, event, name)
  makes_none_alike(before.arrows, event, name, a, b)

  // This is the undoing.
  makes_none_alike(after.arrows, name, event, a, b)
}

spec fn is_free(arrows: [Arrow], event: Text, name: Text) -> Bool {
  every arrow in arrows { arrow.event == event or arrow.event != name }
}

spec fn has_event(arrows: [Arrow], event: Text) -> Bool {
  any arrow in arrows { arrow.event == event }
}

proof fn keeps_events(arrows: [Arrow], event: Text, name: Text, sent: Text) {
  require is_free(arrows, event, name)
  claim has_event(renamed(arrows, event, name), swapped(sent, event, name))
    == has_event(arrows, sent)
}

// So what's proved in one direction holds in the other.
proof fn undoes(arrows: [Arrow], event: Text, name: Text) {
  require is_free(arrows, event, name)
  claim is_free(renamed(arrows, event, name), name, event)
  claim renamed(renamed(arrows, event, name), name, event) == arrows
}

proof fn keeps_reaction(arrows: [Arrow], event: Text, name: Text, state: StateId, sent: Text) {
  require is_free(arrows, event, name)

  spec was = react(arrows, state, sent)
  spec now = react(renamed(arrows, event, name), state, swapped(sent, event, name))
  claim (now is :unhandled) == (was is :unhandled) and (now is :conflict) == (was is :conflict)
  claim now.reply() == was.reply() and now.next(state) == was.next(state)
}

proof fn keeps_replies(arrows: [Arrow], event: Text, name: Text, state: StateId, events: [Text]) {
  require is_free(arrows, event, name)
  claim replies(renamed(arrows, event, name), state, events.map(sent => swapped(sent, event, name)))
    == replies(arrows, state, events)

  if events.size > 0 {
    keeps_reaction(arrows, event, name, state, events[0])
    keeps_replies(arrows, event, name, react(arrows, state, events[0]).next(state), events[1..])
  }
}

proof fn makes_none_alike(arrows: [Arrow], event: Text, name: Text, a: StateId, b: StateId) {
  require is_free(arrows, event, name)
  claim if respond_alike(renamed(arrows, event, name), a, b) { respond_alike(arrows, a, b) }

  if respond_alike(renamed(arrows, event, name), a, b) {
    prove every events: List<Text> { agree_on(arrows, a, b, events) } by {
      // They agree on these events under the new name.
      prove agree_on(
        renamed(arrows, event, name),
        a,
        b,
        events.map(sent => swapped(sent, event, name)),
      )

      // Each of the two replies as it did.
      keeps_replies(arrows, event, name, a, events)
      keeps_replies(arrows, event, name, b, events)
    }
  }
}

proof fn keeps_reach(arrows: [Arrow], event: Text, name: Text, start: StateId, state: StateId) {
  claim if is_reachable(arrows, start, state) {
    is_reachable(renamed(arrows, event, name), start, state)
  }

  prove every route: List<Arrow> {
    if is_route(arrows, start, route) {
      is_route(renamed(arrows, event, name), start, renamed(route, event, name))
        and end_of(renamed(route, event, name), start) == end_of(route, start)
    }
  }
}
