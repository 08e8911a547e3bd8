import test_tabs { TabStorageArea, css, open_blank_tab, open_tab, wait }
import ./rules/diagram { Diagram, Spot }
import ./views/steps {
  add_state, box_of, choose_from_file_menu, choose_tab, download, open_with, problems, start_name,
  state, state_names, table_rows,
}

with test_tabs

test "the example in README.md runs as shown" {
  set_time_limit(120s)
  tab = open_tab("/")
  choose_from_file_menu(tab, "New diagram")
  tab.type("Diagram title", "Refunds")
  add_state(tab, "Open")
  for (event, response, name) in [
    ("pay", "receipt", "Paid"), ("refund", "money back", "Refunded"),
  ] {
    tab.click("Add arrow")
    tab.type("Event", event)
    tab.type("Response", response)
    tab.type("New state's name", name)
    tab.click("Save")
  }

  choose_tab(tab, "Problems")
  expect problems(tab).flags.size == 4
  tab.click("Ignore pay in Paid")
  choose_tab(tab, "Scripts")
  expect download(tab, "Download Markdown").lines() == [
    "# Test scripts for Refunds",
    "",
    "## Script 1: Open → Refunded",
    "",
    "Start in Open.",
    "",
    "1. [ ] Send “pay”. Expect “receipt”, and to be in Paid.",
    "2. [ ] Send “refund”. Expect “money back”, and to be in Refunded.",
  ]

  expect tab.downloads()[0].name == "Refunds.md"
  tab.click("Thorough")
  expect table_rows(tab, ".script").has("2 | pay | no response ignored on purpose | Paid")
}

test "on a phone, the whole diagram fits above the panel, and a tap selects" {
  tab = open_blank_tab()
  tab.add_touch_screen()
  tab.resize(390, 800)
  tab.visit("/")
  expect not tab.overflows_horizontally(css("html"))
  panel = tab.bounding_box(css(".panel"))
  for box in tab.bounding_boxes(css(".state > rect")) {
    expect box.x >= 0.0 and box.x + box.width <= 390.0 and box.y + box.height <= panel.y
  }

  tab.tap(state("Paid"))
  expect tab.texts(css(".selection strong")) == ["Paid"]

  // The tap that opens a form mustn't go on to press whatever appears under the finger.
  tab.tap(css(".selected .handle"))
  expect tab.is_focused("Event")
}

test "a saved diagram that's damaged is reported, and isn't written over" {
  tab = open_tab("/")
  damaged = `{"start": 7}`

  // Nothing is written where earlier versions kept it, so there it needs no copy.
  (area, kept_under) =
    each((TabStorageArea.unsent, "diagram.unread"), (TabStorageArea.local, "diagram"))
  tab.store(area, "diagram", damaged)
  tab.reload()
  expect tab.has_text(css(".alert"), "couldn't be read")
  add_state(tab, "Lost")
  expect tab.stored(area, kept_under) == damaged and tab.count(css(".alert")) == 0
}

const first_version_save = [
  `{"title":"Door","states":[[1,{"name":"Shut","at":{"x":0,"y":0},"ignored":[]}],`,
  `[2,{"name":"Wide open","at":{"x":400,"y":0},"ignored":["pull"]}],`,
  `[3,{"name":"Wide\u00a0open","at":{"x":400,"y":200},"ignored":[]}]],`,
  `"arrows":[{"id":1,"from":1,"event":"Pull","response":"\u200b","to":2},`,
  `{"id":2,"from":2,"event":"push hard","response":"slams","to":1},`,
  `{"id":3,"from":2,"event":"push\u00a0hard","response":"sticks","to":3}],`,
  `"start":2,"bends":[[2,{"x":0,"y":80}]]}`,
].join("")

test "a diagram that was saved under the first version's looser rules is mended, and not lost" {
  tab = open_tab("/")
  tab.store(:local, "diagram", first_version_save)
  tab.reload()
  expect tab.value("Diagram title") == "Door"
  expect state_names(tab) == ["Shut", "Wide open", "Wide open (another)"]
  expect start_name(tab) == "Wide open"
  expect tab.texts(css(".label .response")) == ["(blank)", "slams", "sticks"]
  expect problems(tab).headings == [
    "Wide open has 2 arrows for “push hard”",
    "Shut doesn't handle 1 event",
    "Wide open (another) doesn't handle 2 events",
  ]
}

const save_with_no_response = [
  `{"title":"","states":[[1,{"name":"Idle","at":{"x":0,"y":0},"ignored":[]}],`,
  `[2,{"name":"Gone","at":{"x":400,"y":0},"ignored":[]}]],`,
  `"arrows":[{"id":1,"from":1,"event":"wait","response":"No\u00a0response\u200b","to":2}],`,
  `"start":1,"bends":[]}`,
].join("")

test "an arrow that an earlier version saved with “no response” is silent" {
  tab = open_tab("/")
  tab.store(each(TabStorageArea.local, TabStorageArea.unsent), "diagram", save_with_no_response)
  tab.reload()
  choose_tab(tab, "Look-alikes")
  expect tab.texts(css(".alike h2")) == ["Idle and Gone respond alike"]
}

test "editing goes on when the browser's storage is full" {
  tab = open_tab("/")
  tab.set_storage_full(true)
  add_state(tab, "Lost")
  add_state(tab, "Found")
  expect state_names(tab)[8..] == ["Lost", "Found"]
}

test "clicking and typing at random never breaks the page" {
  set_time_limit(120s)
  open_tab("/").run_random_steps(80)
}

// A ring of 60 states, with 120 arrows. Only the last state's response sets it apart, so it takes
// many events to tell the others apart.
fn large_diagram() -> Diagram {
  var diagram = Diagram()
  for n in 0..60 {
    _ = diagram.add_state("S{n}", Spot { x: i32(n % 8 * 300), y: i32(n / 8 * 220) })
  }

  for n in 0..60 {
    diagram.connect("S{n}", "next", if n == 59 { "wraps" } else { "ok" }, "S{(n + 1) % 60}")
    diagram.connect("S{n}", "back", "ok", "S{n / 2}")
  }

  diagram
}

test "a large diagram is planned, compared and dragged" {
  set_time_limit(120s)
  tab = open_with(large_diagram())
  expect tab.is_visible("120 of 120 arrows covered")
  tab.drag(box_of("S59"), box_of("S55"))
  expect tab.count(css(".script")) > 50
  tab.click("Long")
  expect tab.count(css(".script")) < 10 and tab.is_visible("120 of 120 arrows covered")
  expect tab.texts(css(".label .tag")).all(steps => steps.size <= 16)
  choose_tab(tab, "Look-alikes")
  expect tab.has_text(css(".verdict"), "These 59 events tell them apart.")
  tab.scroll_by(css("[role=tabpanel]"), 0.0, 5000.0)
  wait(1s)
  expect table_rows(tab, ".verdict").last() == "59 | next | ok | wraps"
}

test "a reload doesn't silently lose a title that has just been typed" {
  tab = open_tab("/")
  tab.type("Diagram title", "Parcels")
  tab.reload()
  expect tab.browser_messages() == ["Leave site?"]
}

test "the browser asks before leaving exactly when a form holds something new, in any field" {
  set_time_limit(120s)
  opener = each("Add state", "Add arrow")
  tab = open_tab("/")
  tab.click(opener)
  field_count = tab.count(css("dialog input"))
  tab.reload()
  expect field_count > 0 and tab.browser_messages().is_empty()
  for number in 1..=field_count {
    tab.click(opener)
    tab.type(css("dialog :nth-child({number} of label:has(input)) input"), "Half done")
    tab.reload()
    expect tab.browser_messages().size == number
  }
}

test "the browser asks before leaving finished edits exactly when they couldn't be saved" {
  is_full = each(false, true)
  tab = open_tab("/")
  tab.set_storage_full(is_full)
  add_state(tab, "Lost")
  tab.type("Diagram title", " Lost  parcels ")
  tab.press("enter")
  tab.reload()
  expect tab.browser_messages().has("Leave site?") == is_full
}
