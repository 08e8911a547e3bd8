// Which states can be reached from another, and by what route.
import ./machine { Arrow, StateId }

pub type Route = List<Arrow>

// Each of a route's arrows is in the diagram, and begins where the one before it ended.
pub spec fn is_route(arrows: [Arrow], start: StateId, route: [Arrow]) -> Bool {
  every i, arrow in route {
    arrows.has(arrow) and arrow.from == if i == 0 { start } else { route[i - 1].to }
  }
}

pub spec fn end_of(route: [Arrow], start: StateId) -> StateId {
  if route.size == 0 { start } else { route[route.size - 1].to }
}

pub spec fn is_reachable(arrows: [Arrow], start: StateId, state: StateId) -> Bool {
  any route: List<Arrow> {
    is_route(arrows, start, route) and end_of(route, start) == state
  }
}

// A shortest route to each state that can be reached from `start`, with the nearest first.
pub fn routes_from(arrows: [Arrow], start: StateId) -> Map<StateId, Route> {
  claim every state, route in result {
    is_route(arrows, start, route) and end_of(route, start) == state
  }

  claim result.keys().first() == start

  // No arrow leads out of the states that were found, so there are no more to find.
  claim result.has(start)
  claim every arrow in arrows {
    if result.has(arrow.from) { result.has(arrow.to) }
  }

  var routes = Map<StateId, Route>()
  routes[start] = []
  var found: List<StateId> = [start], done = 0
  while done < found.size {
    invariant every known, _ in routes { found.has(known) }

    state = found[done]
    for at, arrow in arrows {
      invariant every other in arrows {
        if found[..done].has(other.from) { routes.has(other.to) }
      }

      invariant every other in arrows[..at] {
        if other.from == state { routes.has(other.to) }
      }

      if arrow.from != state or routes.has(arrow.to) { continue }
      routes[arrow.to] = routes[state] + [arrow]
      found.push(arrow.to)
    }

    done += 1
  }

  routes
}

// A route can't leave a group of states that no arrow leads out of.
pub proof fn stays_within(
  arrows: [Arrow],
  start: StateId,
  route: [Arrow],
  found: Map<StateId, Route>,
) {
  require is_route(arrows, start, route) and found.has(start)
  require every arrow in arrows {
    if found.has(arrow.from) { found.has(arrow.to) }
  }

  claim every arrow in route { found.has(arrow.from) }

  if route.size > 0 { stays_within(arrows, start, route[..route.size - 1], found) }
}
