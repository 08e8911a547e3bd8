import test_tabs { css, open_tab }
import ./steps { add_arrow, add_state, arrow, label_arrow, start_name, state, state_names }

with test_tabs

test "a state and an arrow are added, and are still there after a reload" {
  tab = open_tab("/")
  add_state(tab, "Lost")
  add_arrow(tab, "Shipped", "go missing", "apology sent", "Lost")
  tab.reload()
  expect state_names(tab).last() == "Lost"
  expect tab.has_text(arrow("go missing from Shipped to Lost"), "apology sent")
}

test "a name that's blank or taken is refused, and Cancel changes nothing" {
  tab = open_tab("/")
  add_state(tab, " ")
  expect tab.is_visible("Give the state a name.")
  tab.type("Name", "paid")
  tab.click("Save")
  expect tab.is_visible("Another state already has that name.")
  tab.click("Cancel")
  expect state_names(tab).size == 8 and tab.is_disabled("Undo")
}

test "an arrow to a new state adds both or neither, as one step of Undo" {
  tab = open_tab("/")
  tab.focus(state("Shipped"))
  tab.click("Add arrow")
  tab.type("New state's name", "Lost")
  label_arrow(tab, "go missing", "")
  expect tab.is_visible("Say what response a tester should see.") and state_names(tab).size == 8
  label_arrow(tab, "go missing", "apology sent")
  expect tab.count(arrow("go missing from Shipped to Lost")) == 1
  tab.click("Undo")
  expect state_names(tab).size == 8 and tab.is_disabled("Undo")
  tab.click("Redo")
  expect tab.count(arrow("go missing from Shipped to Lost")) == 1
}

test "the selected state can be renamed, made the start and deleted with its arrows" {
  tab = open_tab("/")
  tab.focus(state("Shipped"))
  tab.click("Rename")
  expect tab.value("Name") == "Shipped"
  tab.type("Name", "Sent")
  tab.click("Save")
  tab.click("Start here")
  expect start_name(tab) == "Sent"
  tab.click("Delete")
  expect state_names(tab).size == 7 and tab.count(css(".arrow")) == 10
  expect start_name(tab) == "Basket"
}

test "Enter edits an arrow in place" {
  tab = open_tab("/")
  tab.press_in(arrow("ship from Paid to Shipped"), "enter")
  expect tab.value("Response") == "tracking sent"
  tab.type("To", "Delivered")
  label_arrow(tab, "collect", "handed over")
  expect tab.count(arrow("collect from Paid to Delivered")) == 1 and tab.count(css(".arrow")) == 12
}

test "another tab's edit shows here, closes the form, and can't be undone from here" {
  (first, second) = (open_tab("/"), open_tab("/"))
  add_state(first, "Lost")
  first.click("Rename")
  expect first.count(css("dialog")) == 1
  add_state(second, "Found")
  expect state_names(first)[8..] == ["Lost", "Found"]
  expect first.count(css("dialog")) == 0 and first.is_disabled("Undo")
}

test "the arrow's form says how to make it silent" {
  tab = open_tab("/")
  tab.click("Add arrow")
  expect tab.is_visible("If a tester would see nothing, write “no response”.")
}
