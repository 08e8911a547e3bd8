import json
import test_tabs { open_blank_tab, open_tab }
import ../views/steps { add_state, state_names }

with test_tabs

// A test can't kill its browser, so this looks at where the diagram is kept.
test "an edit is saved in the area that outlasts a crash" {
  tab = open_tab("/")
  add_state(tab, "Lost")
  kept = json.decode<Diagram>(tab.stored(:unsent, "diagram") else "\{}")
  expect kept.state_named("Lost") is not none
}

test "an earlier version's save is carried over by the first edit" {
  tab = open_blank_tab()
  tab.store(:local, "diagram", json.encode(Example.turnstile.diagram()))
  tab.visit("/")
  add_state(tab, "Broken")
  tab.reload()
  expect state_names(tab) == ["Locked", "Unlocked", "Broken"]
}

test "a tab that hasn't heard of another's save doesn't write over it" {
  tab = open_tab("/")
  tab.store(:unsent, "diagram", json.encode(Example.turnstile.diagram()), is_heard: false)
  add_state(tab, "Lost")
  tab.reload()
  expect state_names(tab) == ["Locked", "Unlocked"]
}
