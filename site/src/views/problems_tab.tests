import test_tabs { BrowserTab, css, open_tab }
import ./steps { add_arrow, add_state, arrow, choose_tab, label_arrow, problems }

with test_tabs

fn open_problems() -> BrowserTab {
  tab = open_tab("/")
  choose_tab(tab, "Problems")
  tab
}

test "unhandled events are listed by state, and counted on the diagram" {
  tab = open_problems()
  found = problems(tab)
  expect found.headings == ["Paid doesn't handle 1 event", "Shipped doesn't handle 2 events"]
  expect found.flags == ["pay in Paid", "cancel in Shipped", "send back in Shipped"]
  expect found.count == 3
  expect tab.texts(css(".state:has(.tag) :is(.name, .tag)"))
    == ["Paid", "1 unhandled", "Shipped", "2 unhandled"]
}

test "a flag is cleared by drawing its event's arrow or by ignoring it" {
  tab = open_problems()
  tab.click("Draw arrow for pay in Paid")
  expect tab.value("Event") == "pay" and tab.is_focused("Response")
  tab.type("Response", "already paid")
  tab.press("enter")
  expect tab.count(arrow("pay from Paid to Paid")) == 1
  tab.click("Ignore cancel in Shipped")
  expect problems(tab).flags == ["send back in Shipped"] and problems(tab).count == 1
  tab.click("Undo")
  tab.click("Ignore all in Shipped")
  expect tab.is_visible("Nothing to flag")
}

test "a new event is flagged in every other state" {
  tab = open_problems()
  add_arrow(tab, "Basket", "time out", "emptied", "Cancelled")
  expect problems(tab).flags.count(flag => flag.starts_with("time out in ")) == 7
}

test "changing an event's capitals doesn't flag the states that ignore it" {
  tab = open_problems()
  tab.press_in(arrow("ship from Paid to Shipped"), "enter")
  label_arrow(tab, "Ship", "tracking sent")
  expect tab.count(arrow("Ship from Paid to Shipped")) == 1
  expect problems(tab).count == 3
  tab.click("Table")
  tab.click("Ship in Basket: ignored")
  tab.click("Flag it as unhandled")
  expect problems(tab).flags
    == ["Ship in Basket", "pay in Paid", "cancel in Shipped", "send back in Shipped"]
  expect problems(tab).count == 4
}

test "a conflict highlights both arrows, and deleting one brings the scripts back" {
  tab = open_tab("/")
  add_arrow(tab, "Paid", "ship", "out of stock", "Refunded")
  tab.click("Resolve the conflict")
  expect problems(tab).headings[0] == "Paid has 2 arrows for “ship”"
  expect tab.texts(css(".label.tone-conflict .response")) == ["tracking sent", "out of stock"]
  tab.click("Delete tracking sent → Shipped")
  expect problems(tab).headings[..2] == ["Shipped can't be reached", "Delivered can't be reached"]
  choose_tab(tab, "Scripts")
  expect tab.is_visible("10 of 12 arrows covered")
}

test "a state is flagged until an arrow reaches it" {
  tab = open_problems()
  add_state(tab, "Abandoned")
  expect tab.texts(css(".unreachable .name")) == ["Abandoned"]
  tab.click("Draw arrow to Abandoned")
  label_arrow(tab, "cancel", "emptied")
  expect tab.count(css(".unreachable")) == 0
}
