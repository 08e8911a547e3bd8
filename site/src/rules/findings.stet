// What the page flags in a diagram: missing and conflicting events, and states that are cut off
// or that respond alike.
import ./compare { compare, respond_alike }
import ./diagram { Diagram }
import ./machine { Arrow, StateId, react }
import ./routes { routes_from }

// An event arriving in a state.
pub data Trigger { state: StateId, event: Text }

// The events that some state has no arrow for, unless the tester has said that's on purpose.
pub fn gaps(diagram: Diagram) -> List<Trigger> {
  claim every gap in result {
    diagram.states.get(gap.state) is some(state)
      and not state.ignored.has(gap.event)
      and react(diagram.arrows, gap.state, gap.event) is :unhandled
  }

  // Nothing is overlooked: in every state, each event is handled, ignored on purpose or flagged.
  claim every id, state in diagram.states {
    every arrow in diagram.arrows {
      react(diagram.arrows, id, arrow.event) is not :unhandled
        or state.ignored.has(arrow.event)
        or result.has(Trigger { state: id, event: arrow.event })
    }
  }

  possible = triggers(diagram.states.keys(), diagram.events())

  // Every state is tried with every event.
  prove every id, _ in diagram.states {
    every arrow in diagram.arrows { possible.has(Trigger { state: id, event: arrow.event }) }
  }

  possible.filter(trigger => is_gap(diagram, trigger))
}

fn triggers(states: [StateId], events: [Text]) -> List<Trigger> {
  claim every state in states {
    every event in events { result.has(Trigger { state, event }) }
  }

  states.flat_map(state => events.map(event => Trigger { state, event }))
}

pub fn is_gap(diagram: Diagram, trigger: Trigger) -> Bool {
  diagram.states.get(trigger.state) is some(state)
    and not state.ignored.has(trigger.event)
    and react(diagram.arrows, trigger.state, trigger.event) is :unhandled
}

// The events that some state has more than one arrow for.
pub fn conflicts(arrows: [Arrow]) -> List<Trigger> {
  claim every trigger: Trigger {
    result.has(trigger) == (react(arrows, trigger.state, trigger.event) is :conflict)
  }

  var found = List<Trigger>()
  for arrow in arrows {
    trigger = Trigger { state: arrow.from, event: arrow.event }
    if react(arrows, arrow.from, arrow.event) is :conflict and not found.has(trigger) {
      found.push(trigger)
    }
  }

  found
}

pub fn unreachable(diagram: Diagram) -> List<StateId> {
  routes = routes_from(diagram.arrows, diagram.start else return [])
  diagram.states.keys().filter(state => not routes.has(state))
}

// Groups of two or more states that respond alike.
pub fn alike_groups(arrows: [Arrow], states: [StateId]) -> List<List<StateId>> {
  claim every group in result { group.size > 1 and is_alike_group(arrows, group) }

  var groups = List<List<StateId>>()
  for state in states {
    invariant every group in groups { is_alike_group(arrows, group) }

    if groups.find_where(group => compare(arrows, group[0], state) is :alike) is some(at) {
      groups[at].push(state)
    } else {
      groups.push([state])
    }
  }

  groups.filter(group => group.size > 1)
}

pub spec fn is_alike_group(arrows: [Arrow], group: [StateId]) -> Bool {
  group.size > 0 and every i in 1..group.size { respond_alike(arrows, group[0], group[i]) }
}
