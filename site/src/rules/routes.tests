import ./samples { Sketch, arrows_of, flood, sketched }

test "the route to a state is a shortest one" {
  arrows = arrows_of([
    (1, "a", "-", 2), (2, "b", "-", 3), (3, "c", "-", 4), (1, "d", "-", 3), (5, "e", "-", 1),
  ])
  routes = routes_from(arrows, 1)
  expect routes.keys() == [1, 2, 3, 4]
  expect routes[4].map(arrow => arrow.event) == ["d", "c"]
}

test "it finds the same states as a flood" (sketches: List<Sketch>) {
  arrows = sketched(sketches, true)
  expect Set.of(routes_from(arrows, 0).keys()) == flood(arrows, 0)
}
