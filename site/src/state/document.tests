import json
import test_tabs { BrowserTab, css, open_blank_tab, open_tab }
import ../views/steps { add_state, choose_from_file_menu, choose_tab, state, state_names }

with test_tabs

// A test can't kill its browser, so this looks at where the diagram is kept.
test "an edit is saved in the area that outlasts a crash" {
  tab = open_tab("/")
  add_state(tab, "Lost")
  kept = json.decode<Diagram>(tab.stored(:unsent, "diagram") else "\{}")
  expect kept.state_named("Lost") is not none
}

test "an earlier version's save is carried over by the first edit" {
  tab = open_blank_tab()
  tab.store(:local, "diagram", json.encode(Example.turnstile.diagram()))
  tab.visit("/")
  add_state(tab, "Broken")
  tab.reload()
  expect state_names(tab) == ["Locked", "Unlocked", "Broken"]
}

test "a tab that hasn't heard of another's save doesn't write over it" {
  tab = open_tab("/")
  tab.store(:unsent, "diagram", json.encode(Example.turnstile.diagram()), is_heard: false)
  add_state(tab, "Lost")
  tab.reload()
  expect state_names(tab) == ["Locked", "Unlocked"]
}

// Between them, these take each of this file's ways of saving.
type Deed = add | delete | merge | undo | redo | start_over

fn perform(tab: BrowserTab, deed: Deed) {
  match deed {
    :add => add_state(tab, "Late")
    :delete => tab.press_in(state("Basket"), "delete")
    :merge => {
      choose_tab(tab, "Look-alikes")
      tab.click("Merge into Refunded")
    }
    :undo => tab.click("Undo")
    :redo => tab.click("Redo")
    :start_over => {
      choose_from_file_menu(tab, "New diagram")
      tab.click("Replace")
    }
  }
}

test "whatever is done to a diagram that's out of date, the newer one is kept and shown" {
  set_time_limit(120s)
  tab = open_tab("/")
  add_state(tab, "Lost")
  add_state(tab, "Found")
  tab.click("Undo")
  newer = json.encode(Example.turnstile.diagram())
  tab.store(:unsent, "diagram", newer, is_heard: false)
  perform(tab, Deed.all[each(0..Deed.all.size)])
  expect tab.stored(:unsent, "diagram") == newer and state_names(tab) == ["Locked", "Unlocked"]
  expect tab.count(css(".toast")) == 1 and tab.has_text(css(".toast"), "Another tab")
  expect tab.is_disabled("Undo") and tab.is_disabled("Redo")
}

test "Undo keeps 200 steps, and each press of an arrow key is one" {
  set_time_limit(240s)
  (presses, state_count, arrow_count) = each((199, 8, 12), (200, 7, 8))
  tab = open_tab("/")
  tab.press_in(state("Paid"), "delete")
  tab.click(state("Basket"))
  for count in 0..presses {
    tab.press(if count % 2 == 0 { "left" } else { "right" })
  }

  for _ in 0..199 { tab.press("ctrl+z") }
  tab.click("Undo")
  expect state_names(tab).size == state_count and tab.count(css(".arrow")) == arrow_count
  expect tab.is_disabled("Undo")
}
