import json
import test_tabs { open_tab }
import ../views/steps { add_state }

with test_tabs

// A test can't kill its browser, so this looks at where the diagram is kept.
test "an edit is saved in the area that outlasts a crash" {
  tab = open_tab("/")
  add_state(tab, "Lost")
  kept = json.decode<Diagram>(tab.stored(:unsent, "diagram") else "\{}")
  expect kept.state_named("Lost") is not none
}
