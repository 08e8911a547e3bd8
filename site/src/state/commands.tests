import test_tabs { css, open_tab }
import ../views/steps { arrow, state, state_names }

with test_tabs

test "a state is added, moved, deleted and brought back with keys alone" {
  tab = open_tab("/")
  tab.press("s")
  expect tab.value("Name") == ""
  tab.type("Name", "Lost")
  tab.press("enter")
  box = css("[aria-label='State Lost'] > rect")
  before = tab.bounding_box(box)
  tab.press_in(state("Lost"), "left")
  expect tab.bounding_box(box).x < before.x - 10.0 and tab.bounding_box(box).y == before.y
  tab.press("delete")
  expect state_names(tab).size == 8
  tab.press("ctrl+z")
  expect state_names(tab).size == 9
}

test "keys delete nothing while someone is typing, or can't see the selection" {
  tab = open_tab("/")
  tab.click(state("Paid"))
  tab.press_in("Diagram title", "backspace")
  tab.click("Table")
  tab.press("delete")
  tab.click("Drawing")
  expect state_names(tab).size == 8
}

test "the help lists the shortcuts" {
  tab = open_tab("/")
  tab.click("Help")
  expect tab.is_visible("Delete what's selected")
  tab.click("Close")
  expect tab.count(css("dialog")) == 0
}

test "the start is moved with keys alone" {
  tab = open_tab("/")
  tab.press_in(state("Paid"), "h")
  expect tab.texts(css(".state:has(.start) .name")) == ["Paid"]
}

test "a label is moved aside, and put back, with keys alone" {
  tab = open_tab("/")
  label = arrow("ship from Paid to Shipped")
  before = tab.bounding_box(label)
  tab.press_in(label, "down")
  after = tab.bounding_box(label)
  expect after.y > before.y + 10.0 and (after.x - before.x).abs() < 1.0
  tab.press("u")
  expect tab.bounding_box(label) == before
}
