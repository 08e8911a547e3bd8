import test_tabs { BrowserTab, css, open_blank_tab, open_tab, wait }
import ../views/steps {
  add_arrow, arrow, box_of, label_arrow, label_box_of, middle_of, pull, start_name, state,
  state_names, zoom_in,
}

with test_tabs

test "a box follows a drag, which is one step of Undo" {
  tab = open_tab("/")
  before = middle_of(tab, box_of("Refunded"))
  pull(tab, box_of("Refunded"), 200.0, 40.0)
  tab.pointer_up()
  after = middle_of(tab, box_of("Refunded"))
  expect (after.x - before.x - 200.0).abs() <= 12.0 and (after.y - before.y - 40.0).abs() <= 12.0
  tab.click("Undo")
  expect middle_of(tab, box_of("Refunded")) == before and tab.is_disabled("Undo")
}

test "Escape drops a drag where it began" {
  tab = open_tab("/")
  before = middle_of(tab, box_of("Paid"))
  pull(tab, box_of("Paid"), 100.0, 100.0)
  tab.press("escape")
  tab.point_at(css("#canvas"), 700.0, 620.0)
  tab.pointer_up()
  expect middle_of(tab, box_of("Paid")) == before and tab.is_disabled("Undo")
}

test "an arrow whose state is deleted while it's being pulled comes to nothing" {
  tab = open_tab("/")
  tab.click(state("Refunded"))
  pull(tab, css(".selected .handle"), 200.0, 0.0)
  tab.press("delete")
  tab.pointer_up()
  expect state_names(tab).size == 7 and tab.count(css("dialog")) == 0
}

test "a click selects without changing anything, and a click on the paper lets go" {
  tab = open_tab("/")
  tab.click(arrow("ship from Paid to Shipped"))
  expect tab.texts(css(".selection strong")) == ["ship"] and tab.is_disabled("Undo")
  tab.point_at(css("#canvas"), 700.0, 620.0)
  tab.pointer_down()
  tab.pointer_up()
  expect tab.count(css(".selection")) == 0
}

test "a knob that's dropped on a box draws an arrow to it, even to its own" {
  target = each("Basket", "Shipped")
  tab = open_tab("/")
  tab.click(state("Shipped"))
  (knob, goal) = (middle_of(tab, css(".selected .handle")), middle_of(tab, box_of(target)))
  pull(tab, css(".selected .handle"), goal.x - knob.x, goal.y - knob.y)
  tab.pointer_up()
  label_arrow(tab, "reorder", "items copied")
  expect tab.count(arrow("reorder from Shipped to {target}")) == 1
}

test "a knob that's dropped on the paper makes a new state there" {
  tab = open_tab("/")
  tab.click(state("Refunded"))
  x = middle_of(tab, css(".selected .handle")).x
  pull(tab, css(".selected .handle"), 220.0, 0.0)
  tab.pointer_up()
  tab.type("New state's name", "Archived")
  label_arrow(tab, "archive", "hidden")
  expect tab.count(arrow("archive from Refunded to Archived")) == 1
  expect (middle_of(tab, box_of("Archived")).x - x - 220.0).abs() <= 12.0
}

test "a label can be dragged aside, and put back" {
  tab = open_tab("/")
  label = arrow("ship from Paid to Shipped")
  before = middle_of(tab, label)
  pull(tab, label, 0.0, 60.0)
  tab.pointer_up()
  expect (middle_of(tab, label).y - before.y - 60.0).abs() <= 1.0
  tab.click("Unbend")
  expect middle_of(tab, label) == before
}

test "during a drag, a label that's in the way steps aside, and the rest hold still" {
  tab = open_tab("/")
  add_arrow(tab, "Paid", "collect", "handed over", "Shipped")
  add_arrow(tab, "Paid", "post", "stamped", "Shipped")
  (carried, in_way) =
    (arrow("ship from Paid to Shipped"), arrow("send back from Delivered to Refunded"))

  // This one would rather have the place that's being left.
  bystander = arrow("post from Paid to Shipped")
  (from, to, aside) = (middle_of(tab, carried), middle_of(tab, in_way), middle_of(tab, bystander))
  pull(tab, carried, to.x - from.x, to.y - from.y)
  expect (middle_of(tab, in_way).y - to.y).abs() > 40.0
  expect (middle_of(tab, bystander).y - aside.y).abs() <= 1.0
  tab.pointer_up()
  expect (middle_of(tab, bystander).y - aside.y).abs() > 40.0
}

test "a double click renames a box, or adds one on the paper" {
  tab = open_tab("/")
  tab.double_click(state("Paid"))
  expect tab.value("Name") == "Paid" and tab.is_focused("Name")
  tab.press("escape")
  tab.point_at(css("#canvas"), 700.0, 620.0)
  for _ in 0..2 {
    tab.pointer_down()
    tab.pointer_up()
  }

  tab.type("Name", "Lost")
  tab.press("enter")
  expect state_names(tab).size == 9
  expect (middle_of(tab, box_of("Lost")).x - 700.0).abs() <= 12.0
}

// Refunded and "send back" are then at the foot of the window.
fn open_with_pieces_at_foot() -> BrowserTab {
  tab = open_tab("/")
  tab.resize(1366, 650)
  tab.click("Zoom in")
  tab
}

// The point is in the window's pixels.
fn double_click_at(tab: BrowserTab, x: F64, y: F64) {
  tab.point_at(css("#canvas"), x, y - tab.bounding_box(css("#canvas")).y)
  tab.double_click(css("#canvas"))
}

fn click_paper(tab: BrowserTab) {
  wait(1s)
  tab.point_at(css("#canvas"), 300.0, 30.0)
  tab.pointer_down()
  tab.pointer_up()
  expect tab.count(css(".selection")) == 0
}

test "a double click on a box at the foot of the window renames it, and presses no button" {
  tab = open_with_pieces_at_foot()
  double_click_at(tab, 470.9, 618.0)
  expect tab.texts(css("dialog h2")) == ["Rename state"] and tab.value("Name") == "Refunded"
  tab.click("Cancel")
  expect start_name(tab) == "Basket" and tab.count(css(".script")) == 5
  expect tab.is_disabled("Undo")

  tab.scroll_by(css("#canvas"), -108.0, 0.0)
  click_paper(tab)
  expect (middle_of(tab, box_of("Refunded")).x - 579.0).abs() < 1.0
  double_click_at(tab, 578.7, 618.0)
  expect tab.texts(css("dialog h2")) == ["Rename state"] and tab.value("Name") == "Refunded"
  tab.click("Cancel")
  expect state_names(tab).size == 8 and tab.count(css(".arrow")) == 12
}

test "a double click edits a label at the foot of the window, and the buttons still work there" {
  tab = open_with_pieces_at_foot()
  tab.double_click(arrow("send back from Delivered to Refunded"))
  expect tab.texts(css("dialog h2")) == ["Edit arrow"]
  expect tab.value("Event") == "send back" and tab.value("Response") == "money returned"
  tab.click("Cancel")
  click_paper(tab)
  tab.click(state("Refunded"))
  wait(1s)
  tab.click("Start here")
  expect start_name(tab) == "Refunded"
}

// Pans until the element's middle is at this point of the canvas.
fn bring_to(tab: BrowserTab, target: Str, x: F64, y: F64) {
  now = middle_of(tab, target)
  tab.point_at(css("#canvas"), 150.0, 100.0)
  tab.scroll_by(css("#canvas"), now.x - x, now.y - y)
  wait(1s)
  after = middle_of(tab, target)
  expect (after.x - x).abs() <= 1.0 and (after.y - y).abs() <= 1.0
}

fn press_at(tab: BrowserTab, x: F64, y: F64, by_finger: Bool) {
  if by_finger {
    tab.finger_down(css("#canvas"), x, y)
    tab.finger_up()
  } else {
    tab.point_at(css("#canvas"), x, y)
    tab.pointer_down()
    tab.pointer_up()
  }
}

fn open_on(is_phone: Bool) -> BrowserTab {
  tab = open_blank_tab()
  if is_phone { tab.add_touch_screen() }
  if is_phone { tab.resize(390, 800) } else { tab.resize(1366, 650) }
  tab.visit("/")
  tab
}

// A double click's second half may land 24 pixels from its first.
test "wherever a piece is, a click on it puts no button near, and a second opens its form" {
  set_time_limit(180s)
  is_phone = each(false, true)
  (piece, title) = each(
    (box_of("Paid"), "Rename state"),
    (label_box_of("ship from Paid to Shipped"), "Edit arrow"),
  )

  tab = open_on(is_phone)
  canvas = tab.bounding_box(css("#canvas"))

  // A finger that's any lower is on the divider between the panes.
  lowest = if is_phone { 14.0 } else { 3.0 }
  for at, above_foot in [lowest, 20.0, 40.0, 60.0, 75.0, 86.0, 92.0, 110.0, 130.0, 200.0, 270.0] {
    (x, y) = (canvas.width * [0.5, 0.3, 0.65][at % 3], canvas.height - above_foot)
    bring_to(tab, piece, x, y)
    press_at(tab, x, y, is_phone)
    buttons = tab.bounding_box(css(".selection"))
    expect not (-24.0 < canvas.y + y - buttons.y < buttons.height + 24.0)
    expect canvas.y <= buttons.y <= canvas.y + canvas.height - buttons.height
    press_at(tab, x, y, is_phone)
    expect tab.texts(css("dialog h2")) == [title]
    tab.press("escape")
    tab.press("escape")
    expect tab.count(css(".selection")) == 0 and tab.is_disabled("Undo")
  }
}

test "a double tap on any part of a box renames it, even where its knob comes up" {
  set_time_limit(120s)
  tab = open_on(true)
  zoom_in(tab, 4)
  bring_to(tab, box_of("Paid"), 195.0, 200.0)
  for (dx, dy) in [(-50.0, -18.0), (50.0, -18.0), (-50.0, 18.0), (50.0, 18.0)] {
    for _ in 0..2 { press_at(tab, 195.0 + dx, 200.0 + dy, true) }
    expect tab.texts(css("dialog h2")) == ["Rename state"]
    tab.press("escape")
    tab.press("escape")
    wait(1s)
  }
}

test "a finger's drag that's canceled, or joined by a second finger, moves nothing" {
  tab = open_blank_tab()
  tab.add_touch_screen()
  tab.visit("/")
  before = middle_of(tab, box_of("Paid"))
  tab.finger_down(css("#canvas"), before.x, before.y)
  tab.finger_move(css("#canvas"), before.x + 80.0, before.y + 80.0)
  expect middle_of(tab, box_of("Paid")) != before
  if each(true, false) {
    tab.cancel_touch()
  } else {
    tab.finger_down(css("#canvas"), 700.0, 620.0, finger: 2)
    tab.finger_up()
    tab.finger_up(finger: 2)
  }

  expect middle_of(tab, box_of("Paid")) == before and tab.is_disabled("Undo")
}

test "dragging the paper pans it, and isn't an edit" {
  tab = open_tab("/")
  before = middle_of(tab, box_of("Paid"))
  tab.point_at(css("#canvas"), 700.0, 620.0)
  tab.pointer_down()
  tab.point_at(css("#canvas"), 640.0, 590.0)
  tab.pointer_up()
  after = middle_of(tab, box_of("Paid"))
  expect (before.x - after.x - 60.0).abs() < 1.0 and (before.y - after.y - 30.0).abs() < 1.0
  expect tab.is_disabled("Undo")
}
