// What the page finds in a diagram: events that are flagged, ignored or in conflict, and states
// that are cut off or that respond alike.
import ./compare { compare, respond_alike }
import ./diagram { Diagram, State }
import ./kinds { Kinds, keeps_alike_together, kinds_of }
import ./labels { name_key }
import ./machine { Arrow, StateId, react }
import ./routes { end_of, is_reachable, is_route, routes_from, stays_within }

// An event arriving in a state.
pub data Trigger { state: StateId, event: Text }

// An event is flagged in a state that has no arrow for it, unless the tester has said that's on
// purpose. Then it's ignored.
pub fn flagged(diagram: Diagram) -> List<Trigger> {
  claim every flag in result {
    diagram.states.get(flag.state) is some(state)
      and not state.ignores(flag.event)
      and react(diagram.arrows, flag.state, flag.event) is :unhandled
      and any arrow in diagram.arrows { arrow.event == flag.event }
  }

  // Nothing is overlooked: in every state, each event is handled, ignored on purpose or flagged.
  claim every id, state in diagram.states {
    every arrow in diagram.arrows {
      react(diagram.arrows, id, arrow.event) is not :unhandled
        or state.ignores(arrow.event)
        or result.has(Trigger { state: id, event: arrow.event })
    }
  }

  // This runs after every edit, so each key is worked out just once.
  events = diagram.events()
  keys = events.map(event => name_key(event))
  var found = List<Trigger>()
  for id, state in diagram.states {
    invariant every done, its in diagram.states {
      _rest.has(done) or every event in events {
        react(diagram.arrows, done, event) is not :unhandled
          or its.ignores(event)
          or found.has(Trigger { state: done, event })
      }
    }

    found.extend(unhandled(diagram.arrows, id, not_ignored(state, events, keys)))
  }

  found
}

// The events that are flagged in any of these states.
pub fn flagged_events(diagram: Diagram, states: [StateId]) -> List<Text> {
  claim every event: Text {
    result.has(event) == any state in states { is_flagged(diagram, state, event) }
  }

  flagged(diagram).filter(flag => states.has(flag.state)).map(flag => flag.event)
}

// The events that some state has no arrow for, and ignores on purpose. Each is spelled as it is on
// the arrows, so a mark for an event that's on no arrow is left out.
pub fn ignored(diagram: Diagram) -> List<Trigger> {
  claim every trigger: Trigger { result.has(trigger) == is_ignored(diagram, trigger) }

  events = diagram.events()
  keys = events.map(event => name_key(event))
  var found = List<Trigger>()
  for id, state in diagram.states {
    invariant every trigger: Trigger {
      found.has(trigger) == (is_ignored(diagram, trigger) and not _rest.has(trigger.state))
    }

    unmarked = not_ignored(state, events, keys)
    found.extend(unhandled(diagram.arrows, id, events.filter(event => not unmarked.has(event))))
  }

  found
}

pub spec fn is_flagged(diagram: Diagram, state: StateId, event: Text) -> Bool {
  diagram.states.get(state) is some(its)
    and not its.ignores(event)
    and react(diagram.arrows, state, event) is :unhandled
    and any arrow in diagram.arrows { arrow.event == event }
}

pub spec fn is_ignored(diagram: Diagram, trigger: Trigger) -> Bool {
  diagram.states.get(trigger.state) is some(state)
    and state.ignores(trigger.event)
    and react(diagram.arrows, trigger.state, trigger.event) is :unhandled
    and any arrow in diagram.arrows { arrow.event == trigger.event }
}

fn not_ignored(state: State, events: [Text], keys: [Text?]) -> List<Text> {
  proved require keys.size == events.size and every at, key in keys { key == name_key(events[at]) }
  claim every event in result { events.has(event) and not state.ignores(event) }
  claim every event in events { state.ignores(event) or result.has(event) }

  ignored = state.ignored.map(mark => name_key(mark))
  var left = List<Text>()
  for at, event in events {
    if not ignored.has(keys[at]) { left.push(event) }
  }

  left
}

fn unhandled(arrows: [Arrow], state: StateId, events: [Text]) -> List<Trigger> {
  claim every flag in result {
    flag.state == state
      and events.has(flag.event)
      and react(arrows, state, flag.event) is :unhandled
  }

  claim every event in events {
    react(arrows, state, event) is not :unhandled or result.has(Trigger { state, event })
  }

  events
    .filter(event => react(arrows, state, event) is :unhandled)
    .map(event => Trigger { state, event })
}

// The events that some state has more than one arrow for.
pub fn conflicts(arrows: [Arrow]) -> List<Trigger> {
  claim every trigger: Trigger {
    result.has(trigger) == (react(arrows, trigger.state, trigger.event) is :conflict)
  }

  var found = List<Trigger>()
  for arrow in arrows {
    trigger = Trigger { state: arrow.from, event: arrow.event }
    if react(arrows, arrow.from, arrow.event) is :conflict and not found.has(trigger) {
      found.push(trigger)
    }
  }

  found
}

pub fn unreachable(diagram: Diagram) -> List<StateId> {
  claim every state: StateId {
    result.has(state)
      == (diagram.states.has(state)
        and diagram.start is some(first)
        and not is_reachable(diagram.arrows, first, state))
  }

  start = diagram.start else return []
  routes = routes_from(diagram.arrows, start)
  prove every route: List<Arrow> {
    if is_route(diagram.arrows, start, route) { routes.has(end_of(route, start)) }
  } by {
    stays_within(diagram.arrows, start, route, routes)
  }

  diagram.states.keys().filter(state => not routes.has(state))
}

// Groups of two or more states that respond alike.
pub fn alike_groups(arrows: [Arrow], states: [StateId]) -> List<List<StateId>> {
  claim every group in result { group.size > 1 and is_alike_group(arrows, group) }

  claim every group in result {
    every state in group { states.has(state) }
  }

  // No state is offered for merging with itself.
  claim every group in result {
    every state: StateId {
      group.count(id => id == state) <= states.count(id => id == state)
    }
  }

  // No merge is missed.
  claim every a in states {
    every b in states {
      if a != b and respond_alike(arrows, a, b) {
        any group in result { group.has(a) and group.has(b) }
      }
    }
  }

  kinds = kinds_of(arrows)
  var groups = List<List<StateId>>()
  for done, state in states {
    // A state joins a group only if it's like that group's first.
    invariant every group in groups { is_alike_group(arrows, group) }
    invariant every group in groups {
      every member in group { states.has(member) }
    }

    invariant every group in groups {
      every member: StateId {
        group.count(id => id == member) <= states[..done].count(id => id == member)
      }
    }

    invariant every earlier in states[..done] {
      any group in groups { group.has(earlier) }
    }

    invariant every later in 0..groups.size {
      every earlier in 0..later {
        not respond_alike(arrows, groups[earlier][0], groups[later][0])
      }
    }

    if group_for(arrows, kinds, groups, state) is some(at) {
      groups[at].push(state)
    } else {
      groups.push([state])
    }
  }

  // Alike states can't be in two groups, since those groups' first states would be alike too.
  prove every i, first in groups {
    every j, second in groups {
      every a in first {
        every b in second {
          if respond_alike(arrows, a, b) { i == j }
        }
      }
    }
  } by {
    leaders_are_alike(arrows, first, second, a, b)
  }

  groups.filter(group => group.size > 1)
}

fn group_for(arrows: [Arrow], kinds: Kinds, groups: [List<StateId>], state: StateId) -> Int? {
  proved require keeps_alike_together(arrows, kinds) and every group in groups { group.size > 0 }
  claim match result {
    some(at) => 0 <= at < groups.size and respond_alike(arrows, groups[at][0], state)
    none => every group in groups { not respond_alike(arrows, group[0], state) }
  }

  kind = kinds.get(state)
  for at, group in groups {
    if kinds.get(group[0]) != kind { continue }
    if compare(arrows, group[0], state) is :alike { return at }

    // A state that leads to a conflict is like no state, not even itself.
    if compare(arrows, state, state) is not :alike { return none }
  }

  none
}

pub spec fn is_alike_group(arrows: [Arrow], group: [StateId]) -> Bool {
  group.size > 0 and every i in 1..group.size { respond_alike(arrows, group[0], group[i]) }
}

proof fn leaders_are_alike(
  arrows: [Arrow],
  first: [StateId],
  second: [StateId],
  a: StateId,
  b: StateId,
) {
  require is_alike_group(arrows, first) and is_alike_group(arrows, second)
  require first.has(a) and second.has(b) and respond_alike(arrows, a, b)
  claim respond_alike(arrows, first[0], second[0]) and respond_alike(arrows, second[0], first[0])
}
