import ./examples { Example }
import ./findings { Trigger, flagged }
import ./labels { appearance, name_key }
import ./samples { OddLabel, odd_labels }
import ./sessions { Session }

test "a diagram reads back with its start, bends and ignored events" {
  var diagram = each(Example.order, Example.sign_in, Example.turnstile).diagram()
  diagram.set_start(2)
  diagram.bend_arrow(3, Spot { x: -5, y: 40 })
  expect parse(write(diagram)) == diagram
}

expect parse(write(Diagram())) == Diagram()

test "a file that breaks the diagram's rules is refused, with the reason" {
  file = write(Example.turnstile.diagram())
  expect parse("[1, 2]") fails Unreadable { reason: "It isn't a diagram from this page." }
  expect parse(file.replace(`"name": "Unlocked"`, `"name": "locked"`)) fails Unreadable {
    reason: "State “locked”: Another state already has that name.",
  }

  expect parse(file.replace(`"to": "Unlocked"`, `"to": "Ajar"`)) fails Unreadable {
    reason: "Arrow from “Locked” to “Ajar”: That state isn't in the diagram.",
  }

  expect parse(file.replace(`"name": "Locked"`, `"name": " "`)) fails Unreadable {
    reason: "State “ ”: Give the state a name.",
  }

  expect parse(file.replace(`"unlocks"`, `""`)) fails Unreadable {
    reason: "Arrow from “Locked” to “Unlocked”: Say what response a tester should see.",
  }

  expect parse(file.replace(`"start": "Locked"`, `"start": "Ajar"`)) fails Unreadable {
    reason: "Its start isn't one of its states.",
  }
}

test "a file may spell an ignored event differently from its arrow" {
  at = Spot { x: 0, y: 0 }
  file = json.encode(Contents {
    states: [
      State { name: "Due", at },
      State { name: "Paid", at, ignored: [each("Pay", " pay ")] },
      State { name: "Void", at, ignored: ["repay"] },
    ],
    arrows: [NamedArrow { from: "Due", event: "pay", response: "thanks", to: "Paid" }],
  })

  expect flagged(parse(file)) == [Trigger { state: 3, event: "pay" }]
}

// A file has no ids, so states are matched by their places in the list.
fn place_of(diagram: Diagram, id: Int?) -> Int? { diagram.states.keys().find(try id) }

test "whatever is drawn reads back from its file" (session: Session) {
  drawn = session.diagram()
  opened = parse(write(drawn))
  expect opened.title == drawn.title and opened.states.values() == drawn.states.values()
  expect place_of(opened, opened.start) == place_of(drawn, drawn.start)
  expect opened.arrows.size == drawn.arrows.size
  for at, arrow in opened.arrows {
    original = drawn.arrows[at]
    expect arrow.event == original.event and arrow.response == original.response
    expect place_of(opened, arrow.from) == place_of(drawn, original.from)
    expect place_of(opened, arrow.to) == place_of(drawn, original.to)
    expect opened.bends.get(arrow.id) == drawn.bends.get(original.id)
  }
}

test "a file from an earlier version opens, though two of its states' names look the same" {
  at = Spot { x: 0, y: 0 }
  opened = parse(json.encode(Contents {
    states: [State { name: "Wide open", at }, State { name: "Wide\u{a0}open", at }],
    arrows: [
      NamedArrow { from: "Wide\u{a0}open", event: "push", response: "\u{200b}", to: "Wide open" },
    ],
  }))

  expect opened.states.values().map(state => state.name) == ["Wide open", "Wide open (another)"]
  expect opened.arrows.map(arrow => (arrow.from, arrow.response, arrow.to)) == [(2, "(blank)", 1)]
}

test "an old file keeps all its states and arrows, whatever their labels" (
  first: OddLabel,
  start: OddLabel,
  rows: List<(OddLabel, OddLabel, OddLabel, OddLabel)>,
) {
  // A state's position says which name it had.
  places = List.filled_by(odd_labels.size, n => (first + n) % odd_labels.size)
  opened = parse(json.encode(Contents {
    start: odd_labels[start],
    states: places.map(n => State { name: odd_labels[n], at: Spot { x: i32(n), y: 0 } }),
    arrows: rows.map(((from, event, response, to)) => NamedArrow {
      from: odd_labels[from],
      event: odd_labels[event],
      response: odd_labels[response],
      to: odd_labels[to],
    }),
  }))

  expect opened.states.values().map(state => Int(state.at.x)) == places
  expect opened.start is some(id) and opened.states[id].at.x == start
  expect opened.arrows.size == rows.size
  for at, (from, event, response, to) in rows {
    arrow = opened.arrows[at]
    expect opened.states[arrow.from].at.x == from and opened.states[arrow.to].at.x == to
    expect name_key(arrow.event) == (name_key(odd_labels[event]) else "(blank)")
    expect appearance(arrow.response) == (appearance(odd_labels[response]) else "(blank)")
  }
}
