const origin = Spot { x: 0, y: 0 }

fn door() -> Diagram {
  var diagram = Diagram()
  shut = diagram.add_state("Shut", origin)
  open = diagram.add_state("Open", origin)
  diagram.put_arrow(Arrow { id: 1, from: shut, event: "pull", response: "creaks", to: open })
  diagram.put_arrow(Arrow { id: 2, from: open, event: "push hard", response: "slams", to: shut })
  diagram.put_arrow(Arrow { id: 3, from: open, event: "pull", response: "sticks", to: open })
  diagram
}

test "a state needs a name of its own" {
  var diagram = door()
  expect diagram.add_state(" \u{a0}", origin) fails Refusal.blank_name
  expect diagram.add_state(" OPEN ", origin) fails Refusal.name_taken
  expect diagram.rename_state(1, "open") fails Refusal.name_taken
  expect diagram == door()
  diagram.rename_state(2, " OPEN ")
  expect diagram.name_of(2) == "OPEN"
}

test "an arrow needs an event, a response and two states" {
  var diagram = door()
  arrow = Arrow { id: 4, from: 1, event: "kick", response: "thuds", to: 1 }
  expect diagram.put_arrow(Arrow { ..arrow, event: " " }) fails Refusal.blank_event
  expect diagram.put_arrow(Arrow { ..arrow, response: "" }) fails Refusal.blank_response
  expect diagram.put_arrow(Arrow { ..arrow, to: 9 }) fails Refusal.missing_state
  expect diagram == door()
}

test "an event has one spelling, which its only arrow can change" {
  var diagram = door()
  diagram.put_arrow(Arrow { id: 2, from: 2, event: "Push hard", response: "slams", to: 1 })
  diagram.put_arrow(Arrow { id: 4, from: 1, event: " push   HARD", response: "thuds", to: 1 })
  expect diagram.events() == ["pull", "Push hard"]
  expect diagram.arrows.size == 4
}

test "responses that look the same get one spelling, but their capitals count" {
  var diagram = door()
  diagram.connect("Shut", "kick", "\u{200e}sla\u{ad}ms", "Shut")
  diagram.connect("Open", "kick", "Slams", "Shut")
  expect diagram.arrows[3..].map(arrow => arrow.response) == ["slams", "Slams"]
}

test "a label that shows nothing is blank" {
  var diagram = door()
  unseen = each("\u{200b}", "\u{200e}")
  expect diagram.add_state(unseen, origin) fails Refusal.blank_name
  expect diagram.connect("Shut", unseen, "thuds", "Shut") fails Refusal.blank_event
  expect diagram.connect("Shut", "kick", unseen, "Shut") fails Refusal.blank_response
}

test "a no-break space can't hide a conflict" {
  var diagram = door()
  diagram.connect("Open", "push\u{a0}hard", "bounces", "Open")
  expect diagram.events() == ["pull", "push hard"]
}

test "removing the start takes its arrows, and passes the start on" {
  var diagram = door()
  expect diagram.start == 1
  diagram.remove_state(1)
  expect diagram.start == 2 and diagram.arrows.map(arrow => arrow.id) == [3]
  diagram.remove_state(2)
  expect diagram.start is none
}

test "an event that gets an arrow is no longer ignored" {
  var diagram = door()
  diagram.set_ignored(1, each("push hard", " Push  HARD"), true)
  diagram.put_arrow(Arrow { id: 4, from: 1, event: "push hard", response: "thuds", to: 1 })
  expect diagram.states[1].ignored.is_empty()
}

test "a state can't ignore a blank event, or one that it handles" {
  var diagram = door()
  diagram.set_ignored(1, each("", "Pull"), true)
  expect diagram == door()
}

test "a new arrow doesn't inherit the bend of a deleted one" {
  var diagram = door()
  diagram.bend_arrow(1, Spot { x: 5, y: 90 })
  diagram.remove_arrow(1)
  diagram.put_arrow(Arrow {
    id: diagram.unused_arrow_id(),
    from: 1,
    event: "a",
    response: "b",
    to: 2,
  })

  expect diagram.arrow(1) is not none and not diagram.bends.has(1)
}

test "a merge redirects the arrows into a state, and passes the start on" {
  var diagram = door()
  closed = diagram.add_state("Closed", origin)
  diagram.put_arrow(Arrow { id: 4, from: closed, event: "pull", response: "creaks", to: 2 })
  expect diagram.merge(closed, [2]) fails Refusal.not_alike
  expect diagram.merge(closed, [closed]) fails Refusal.not_alike
  diagram.merge(closed, [1])
  expect diagram.start == closed and diagram.states.keys() == [2, closed]
  expect diagram.arrows.map(arrow => (arrow.from, arrow.to)) == [(2, closed), (2, 2), (closed, 2)]
}

test "a group is refused whole if one of its states is missing, named twice or different" {
  var diagram = door()
  (jammed, bricked) = (diagram.add_state("Jammed", origin), diagram.add_state("Bricked", origin))
  before = copy diagram
  expect diagram.merge(jammed, [bricked, each(bricked, 9)]) fails Refusal.missing_state
  expect diagram.merge(jammed, [bricked, 1]) fails Refusal.not_alike
  expect diagram == before
}

test "a merge drops the mark that would hide the other state's flag, however it's spelled" {
  var diagram = door()
  (jammed, bricked) = (diagram.add_state("Jammed", origin), diagram.add_state("Bricked", origin))
  for mark in ["PULL", "push hard"] { diagram.set_ignored(jammed, mark, true) }
  diagram.set_ignored(bricked, "push hard", true)
  (kept, gone) = each((jammed, bricked), (bricked, jammed))
  diagram.merge(kept, [gone])
  expect diagram.states[kept].ignored == ["push hard"]
}

test "a mark outlives the last arrow that a merge takes away, in whichever order the states go" {
  var diagram = door()
  jammed = diagram.add_state("Jammed", origin)
  (bricked, nailed) = (diagram.add_state("Bricked", origin), diagram.add_state("Nailed", origin))
  diagram.connect("Nailed", "knock", "no response", "Nailed")
  for mark in ["knock", "pull"] { diagram.set_ignored(jammed, mark, true) }
  diagram.merge(jammed, each([bricked, nailed], [nailed, bricked]))
  expect diagram.states[jammed].ignored == ["knock"]
}

test "an event is renamed on each of its arrows and in its marks, with its spaces tidied" {
  var diagram = door()
  jammed = diagram.add_state("Jammed", origin)
  for mark in ["PULL", "push hard"] { diagram.set_ignored(jammed, mark, true) }
  (typed, name) = each((" tug \u{a0}at ", "tug at"), (" Pull ", "Pull"))
  diagram.rename_event("pull", typed)
  expect diagram.arrows.map(arrow => arrow.event) == [name, "push hard", name]
  expect diagram.states[jammed].ignored == [name, "push hard"]
}

test "an event needs a name of its own" {
  var diagram = door()
  expect diagram.rename_event("pull", each("", "   ", "\u{200b}")) fails Refusal.unnamed_event
  taken = each("push hard", " PUSH\u{a0} hard", "pu\u{ad}sh hard")
  expect diagram.rename_event("pull", taken) fails Refusal.event_taken
  expect diagram.rename_event("kick", "boot") fails Refusal.missing_event
  expect diagram == door()
}

test "renaming an event to the name that it has changes nothing" {
  var diagram = door()
  diagram.set_ignored(1, "PUSH HARD", true)
  before = copy diagram
  diagram.rename_event("push hard", " push  hard")
  expect diagram == before
}

test "a renamed event doesn't inherit the marks that a deleted one left under its new name" {
  var diagram = door()
  jammed = diagram.add_state("Jammed", origin)
  for state in [1, 2, jammed] { diagram.set_ignored(state, "Kick", true) }
  diagram.set_ignored(jammed, "push hard", true)
  diagram.rename_event("push hard", "kick")
  expect diagram.states.values().map(state => state.ignored.join(", ")) == ["", "", "kick"]
}
