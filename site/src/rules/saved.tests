import ./examples { Example }
import ./labels { appearance, looks_blank, name_key, tidy }
import ./samples { OddLabel, Sketch, odd_labels }
import ./sessions { Session }

test "an old save keeps all its states and arrows, whatever their labels" (
  names: [OddLabel; 5],
  rows: List<(Sketch, OddLabel, OddLabel)>,
) {
  var states = Map<StateId, State>(), arrows = List<Arrow>()
  for id, name in names {
    states[id] = State { name: odd_labels[name], at: Spot { x: i32(id), y: 0 } }
  }

  for id, (sketch, event, response) in rows {
    arrows.push(Arrow {
      id,
      from: sketch.from,
      event: odd_labels[event],
      response: odd_labels[response],
      to: sketch.to,
    })
  }

  bends = Map.of(arrows, arrow => (arrow.id, Spot { x: i32(arrow.id), y: 9 }))
  saved = json.encode(Saved { states, arrows, start: 3, bends })
  diagram = json.decode<Diagram>(saved)
  expect diagram.bends == bends

  // A state's position gives the id that it had.
  expect diagram.states.values().map(state => state.at.x) == [0, 1, 2, 3, 4]
  expect diagram.start is some(start) and diagram.states[start].at.x == 3
  expect diagram.arrows.size == arrows.size
  for at, arrow in diagram.arrows {
    was = arrows[at]
    expect diagram.states[arrow.from].at.x == was.from and diagram.states[arrow.to].at.x == was.to
    expect name_key(arrow.event) == (name_key(was.event) else "(blank)")

    // Responses that look the same are all spelled as the first is.
    first =
      arrows.first_where(other => appearance(other.response) == appearance(was.response)) else was
    expect arrow.response
      == if looks_blank(was.response) { "(blank)" } else { tidy(first.response) }
  }
}

test "a save with a dangling arrow, a repeated id or no proper start is refused" {
  arrow = Arrow { id: 1, from: 4, event: "poke", response: "ouch", to: 4 }
  states = Map.of([4], id => (id, State { name: "Idle", at: Spot { x: 0, y: 0 } }))
  sound = Saved { states, arrows: [arrow], start: 4 }
  expect sound.restored() is not none
  damaged = each(
    Saved { ..sound, arrows: [Arrow { ..arrow, to: 5 }] },
    Saved { ..sound, arrows: [arrow, arrow] },
    Saved { ..sound, start: 5 },
    Saved { ..sound, start: none },
  )

  expect damaged.restored() is none
}

test "a save reads back with its ids" {
  var diagram = Example.order.diagram()
  diagram.remove_state(1)
  diagram.set_start(4)
  expect json.decode<Diagram>(json.encode(diagram)) == diagram
}

test "whatever is drawn reads back from a save, in the same order" (session: Session) {
  diagram = session.diagram()
  loaded = json.decode<Diagram>(json.encode(diagram))
  expect loaded == diagram and loaded.states.keys() == diagram.states.keys()
}
