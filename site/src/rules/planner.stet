// Plans the ordinary scripts, which between them travel every arrow that can be reached. They send
// no ignored event, so here each is just a route from the start.
import ./machine { Arrow, StateId, react, replies }
import ./routes { Route, end_of, is_route, routes_from, stays_within }

// No script could promise which of two conflicting arrows is taken. So a conflict that can be
// reached blocks the plan, which then has the route that ends in one of those arrows.
pub type Plan = scripts(List<Route>) | blocked(Route)

// At each step, the script's arrow is the one and only arrow that its event can follow.
pub spec fn replays(arrows: [Arrow], start: StateId, script: [Arrow]) -> Bool {
  is_route(arrows, start, script)
    and every step in script { react(arrows, step.from, step.event) == :follows(step) }
}

pub fn is_covered(scripts: [Route], arrow: Arrow) -> Bool {
  claim result == any script in scripts { script.has(arrow) }

  scripts.any(script => script.has(arrow))
}

// A script is longer than `max_steps` only if it takes that many to get to its last arrow.
pub fn plan(arrows: [Arrow], start: StateId, max_steps: Size) -> Plan {
  // Every arrow on any route from the start is in some script.
  claim if result is :scripts(scripts) {
    every route: List<Arrow> {
      if is_route(arrows, start, route) {
        every arrow in route { is_covered(scripts, arrow) }
      }
    }
  }

  claim if result is :scripts(scripts) {
    every script in scripts { replays(arrows, start, script) }
  }

  // Scripts are withheld only for a conflict that a tester could really get to.
  claim if result is :blocked(route) {
    is_route(arrows, start, route)
      and route.last() is some(last)
      and react(arrows, last.from, last.event) is :conflict
  }

  routes = routes_from(arrows, start)
  if route_to_conflict(arrows, routes) is some(route) { return :blocked(route) }

  prove every route: List<Arrow> {
    if is_route(arrows, start, route) {
      every arrow in route { routes.has(arrow.from) }
    }
  } by {
    stays_within(arrows, start, route, routes)
  }

  :scripts(without_spares(cover(arrows, start, routes, max_steps)))
}

// One of these routes, carried on along an arrow that's in a conflict.
pub fn route_to_conflict(arrows: [Arrow], routes: Map<StateId, Route>) -> Route? {
  claim match result {
    some(route) => any arrow in arrows {
      routes.get(arrow.from) is some(lead_up)
        and route == lead_up + [arrow]
        and react(arrows, arrow.from, arrow.event) is :conflict
    }
    none => every arrow in arrows {
      if routes.has(arrow.from) { react(arrows, arrow.from, arrow.event) is not :conflict }
    }
  }

  for arrow in arrows {
    route = routes.get(arrow.from) else continue
    if react(arrows, arrow.from, arrow.event) is :conflict { return route + [arrow] }
  }

  none
}

// Each script heads for the farthest arrow that's still untested, so the first tells the longest
// story, and many nearer arrows are tested on the way.
fn cover(
  arrows: [Arrow],
  start: StateId,
  routes: Map<StateId, Route>,
  max_steps: Size,
) -> List<Route> {
  proved require every state, route in routes {
    is_route(arrows, start, route) and end_of(route, start) == state
  }

  claim every script in result { is_route(arrows, start, script) }
  claim every arrow in arrows {
    if routes.has(arrow.from) { is_covered(result, arrow) }
  }

  var scripts = List<Route>()
  var untested = arrows.filter(arrow => routes.has(arrow.from))
  loop {
    invariant every arrow in untested { arrows.has(arrow) and routes.has(arrow.from) }
    invariant every arrow in arrows {
      if routes.has(arrow.from) { untested.has(arrow) or is_covered(scripts, arrow) }
    }

    goal = copy (untested.max_by(arrow => routes[arrow.from].size) else return scripts)
    var script = routes[goal.from] + [goal]
    extend(edit script, arrows, start, untested, max_steps)
    untested.retain(arrow => not script.has(arrow))
    scripts.push(script)
  }
}

// Carries a script on to the nearest untested arrow, for as long as there's one and it has room.
fn extend(edit script: Route, arrows: [Arrow], start: StateId, untested: [Arrow], max_steps: Size) {
  proved require is_route(arrows, start, script)
  proved require every arrow in untested { arrows.has(arrow) }
  claim is_route(arrows, start, script)

  while script.size < max_steps {
    wanted = untested.filter(arrow => not script.has(arrow))
    onward = route_to_nearest(arrows, script.last()?.to else start, wanted) else return
    if script.size + onward.size > max_steps { return }
    script.extend(onward)
  }
}

// The shortest route from `state` whose last arrow is one of `wanted`.
fn route_to_nearest(arrows: [Arrow], state: StateId, wanted: [Arrow]) -> Route? {
  proved require every arrow in wanted { arrows.has(arrow) }
  claim if result is some(route) { is_route(arrows, state, route) }

  // Usually there's one right here, which saves a search.
  if wanted.first_where(arrow => arrow.from == state) is some(arrow) { return [arrow] }

  routes = routes_from(arrows, state)
  in_reach = wanted.filter(arrow => routes.has(arrow.from))
  nearest = try in_reach.min_by(arrow => routes[arrow.from].size)
  routes[nearest.from] + [nearest]
}

// Drops each script that tests nothing that the others don't.
fn without_spares(scripts: [Route]) -> List<Route> {
  claim every script in result { scripts.has(script) }
  claim every arrow: Arrow {
    if is_covered(scripts, arrow) { is_covered(result, arrow) }
  }

  var kept = List<Route>()
  for at, script in scripts {
    invariant every arrow: Arrow {
      if is_covered(scripts, arrow) { is_covered(kept, arrow) or is_covered(scripts[at..], arrow) }
    }

    is_spare = script.all(arrow => is_covered(kept, arrow) or is_covered(scripts[at + 1..], arrow))
    if not is_spare { kept.push(script) }
  }

  kept
}

// A tester who sends only a script's events sees exactly the responses that it lists, and silence
// where it lists a silent one.
pub proof fn tester_sees_what_is_written(arrows: [Arrow], start: StateId, script: [Arrow]) {
  require replays(arrows, start, script)
  claim replies(arrows, start, script.map(step => step.event)) == script.map(step => step.reply())

  if script.size > 0 {
    tester_sees_what_is_written(arrows, script[0].to, script[1..])
  }
}
