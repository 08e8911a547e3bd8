import json
import test_tabs { BrowserTab, css, open_tab }
import ../rules/diagram { Spot }
import ../rules/examples { Example }
import ../views/steps { arrow, box_of, start_name, state, state_names }

with test_tabs

test "a state is added, moved, deleted and brought back with keys alone" {
  tab = open_tab("/")
  tab.press("s")
  expect tab.value("Name") == ""
  tab.type("Name", "Lost")
  tab.press("enter")
  box = box_of("Lost")
  before = tab.bounding_box(box)
  tab.press_in(state("Lost"), "left")
  expect tab.bounding_box(box).x < before.x - 10.0 and tab.bounding_box(box).y == before.y
  tab.press("delete")
  expect state_names(tab).size == 8
  tab.press("ctrl+z")
  expect state_names(tab).size == 9
}

test "keys delete nothing while someone is typing, or can't see the selection" {
  tab = open_tab("/")
  tab.click(state("Paid"))
  tab.press_in("Diagram title", "backspace")
  tab.click("Table")
  tab.press("delete")
  tab.click("Drawing")
  expect state_names(tab).size == 8
}

test "the help lists the shortcuts" {
  tab = open_tab("/")
  tab.click("Help")
  expect tab.is_visible("Delete what's selected")
  tab.click("Close")
  expect tab.count(css("dialog")) == 0
}

test "the start is moved with keys alone" {
  tab = open_tab("/")
  tab.press_in(state("Paid"), "h")
  expect start_name(tab) == "Paid"
}

test "a label is moved aside, and put back, with keys alone" {
  tab = open_tab("/")
  label = arrow("ship from Paid to Shipped")
  before = tab.bounding_box(label)
  tab.press_in(label, "down")
  after = tab.bounding_box(label)
  expect after.y > before.y + 10.0 and (after.x - before.x).abs() < 1.0
  tab.press("u")
  expect tab.bounding_box(label) == before
}

// Selects a state, or else a label that has been bent.
fn open_with_selection(is_state: Bool, browser: Str) -> BrowserTab {
  var diagram = Example.turnstile.diagram()
  diagram.bend_arrow(1, Spot { x: 0, y: -90 })
  tab = open_tab("/", browser: browser)
  tab.store(:unsent, "diagram", json.encode(diagram))
  tab.focus(if is_state { state("Unlocked") } else { arrow("coin from Locked to Unlocked") })
  tab
}

// Tab selects each piece that it passes, so it's no way to get to these buttons.
test "each of the selection's buttons names a key, which does the same" {
  set_time_limit(120s)
  is_state = each(true, false)
  for number in 1..=open_with_selection(is_state, "count").count(css(".selection button")) {
    button = css(".selection button:nth-of-type({number})")
    mouse = open_with_selection(is_state, "mouse {number}")
    keyboard = open_with_selection(is_state, "keyboard {number}")
    key = mouse.attribute(button, "aria-keyshortcuts") else panic("the button names a key")
    mouse.click(button)
    keyboard.press(key.lower_ascii())
    expect keyboard.stored(:unsent, "diagram") == mouse.stored(:unsent, "diagram")
    expect keyboard.texts(css("dialog h2")) == mouse.texts(css("dialog h2"))
  }
}
