import test_tabs { BrowserTab, css, open_tab }
import ./steps { box_of, open_script, start_name, state, state_names, zoom_in }

with test_tabs

test "the first screen draws the order example" {
  tab = open_tab("/")
  expect state_names(tab) == [
    "Basket", "Awaiting payment", "Payment failed", "Paid", "Shipped", "Delivered", "Refunded",
    "Cancelled",
  ]
  expect tab.count(css(".arrow")) == 12
  expect tab.texts(css("[aria-label='ship from Paid to Shipped'] > text"))
    == ["ship", "tracking sent"]
  expect start_name(tab) == "Basket"
}

test "zooming enlarges the boxes, and Fit brings them back" {
  tab = open_tab("/")
  paid = box_of("Paid")
  fitted = tab.bounding_box(paid)
  tab.click("Zoom in")
  expect tab.bounding_box(paid).width > fitted.width * 1.2
  tab.click("Fit to window")
  expect tab.bounding_box(paid) == fitted
}

test "an arrow's line spans the gap between its boxes, and its head is at the one that it leads to" {
  tab = open_tab("/")
  open_script(tab, 4)
  from = tab.bounding_box(box_of("Basket"))
  to = tab.bounding_box(box_of("Awaiting payment"))
  line = tab.bounding_boxes(css(".arrow.tone-first .line"))[0]
  head = tab.bounding_boxes(css(".head.tone-first"))[0]
  expect (line.x - from.x - from.width).abs() < 3.0 and (line.x + line.width - to.x).abs() < 8.0
  expect (head.x + head.width - to.x).abs() < 3.0 and head.width < 15.0
}

fn shows_focus(tab: BrowserTab) -> Bool {
  (box, canvas) = (tab.bounding_box(css(":focus > rect")), tab.bounding_box(css("#canvas")))
  canvas.x <= box.x <= canvas.x + canvas.width - box.width
    and canvas.y <= box.y <= canvas.y + canvas.height - box.height
}

test "Tab brings a label into view" {
  tab = open_tab("/")
  zoom_in(tab, 4)
  tab.press_in(state("Cancelled"), "tab")
  expect tab.texts(css(":focus .event")) == ["check out"] and shows_focus(tab)
}

// No key pans, so this is how someone with no mouse reads a large diagram.
test "Tab shows every piece in turn, without changing the zoom" {
  set_time_limit(120s)
  tab = open_tab("/")
  zoom_in(tab, 4)
  basket = box_of("Basket")
  width = tab.bounding_box(basket).width
  tab.focus("Add state")
  for _ in 0..tab.count(css("#canvas [tabindex]")) {
    tab.press("shift+tab")
    expect shows_focus(tab) and (tab.bounding_box(basket).width - width).abs() < 1.0
  }
}

test "a piece stays in view as the arrow keys move it" {
  set_time_limit(120s)
  tab = open_tab("/")
  zoom_in(tab, 4)
  tab.focus(css("[aria-label='{each("State Paid", "ship from Paid to Shipped")}']"))
  for key in ["left", "up", "right", "down"] {
    for _ in 0..18 { tab.press(key) }
    expect shows_focus(tab)
  }
}

test "Tab doesn't move a diagram that's all in view" {
  tab = open_tab("/")
  before = tab.bounding_boxes(css(".state > rect"))
  tab.focus("Add state")
  for _ in 0..tab.count(css("#canvas [tabindex]")) { tab.press("shift+tab") }
  expect tab.bounding_boxes(css(".state > rect")) == before
}
