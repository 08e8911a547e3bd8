import ./samples { arrows_of }

test "a state follows an event only if it has exactly one arrow for it" {
  arrows = arrows_of([(1, "pay", "paid", 2), (2, "ship", "sent", 3), (2, "ship", "sent", 3)])
  expect react(arrows, 1, "pay") == :follows(arrows[0])
  expect react(arrows, 1, "ship") == :unhandled
  expect react(arrows, 2, "ship") == :conflict
}

test "an event that isn't handled leaves the machine where it is" {
  arrows = arrows_of([(1, "pay", "paid", 2)])
  expect react(arrows, 1, "pay").next(1) == 2
  expect react(arrows, 1, "ship").next(1) == 1
}
