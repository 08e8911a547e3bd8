import ./samples { arrows_of }

test "a state follows an event only if it has exactly one arrow for it" {
  arrows = arrows_of([(1, "pay", "paid", 2), (2, "ship", "sent", 3), (2, "ship", "sent", 3)])
  expect react(arrows, 1, "pay") == :follows(arrows[0])
  expect react(arrows, 1, "ship") == :unhandled
  expect react(arrows, 2, "ship") == :conflict
}

test "an event that isn't handled leaves the machine where it is" {
  arrows = arrows_of([(1, "pay", "paid", 2)])
  expect react(arrows, 1, "pay").next(1) == 2
  expect react(arrows, 1, "ship").next(1) == 1
}

fn seen_from(response: Str) -> Reply { react(arrows_of([(1, "go", response, 2)]), 1, "go").seen() }

test "“no response” is silent, whatever its capitals, extra spaces or invisible characters" {
  response = each("no response", " No \u{a0}RESPONSE ", "\u{200e}no re\u{ad}sponse")
  expect seen_from(response) == :silence
}

test "no other words are" {
  response = each("none", "noresponse", "no response.", "no response from the bank", "(blank)")
  expect seen_from(response) == :response(response)
}
