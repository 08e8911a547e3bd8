// What the page tests do again and again.
import test_tabs { BrowserTab, css, open_tab }
import ../drawing/geometry { Frame, Point }
import ../rules/diagram { Diagram }
import ../rules/diagram_file

pub fn state(name: Str) -> Text { css("[aria-label='State {name}']") }

// The label of an arrow, such as "ship from Paid to Shipped".
pub fn arrow(description: Str) -> Text { css(".label[aria-label='{description}']") }

// These are the outlines alone, which leave out a piece's tags and its knob.
pub fn box_of(name: Str) -> Text { css("[aria-label='State {name}'] > rect") }
pub fn label_box_of(description: Str) -> Text { css(".label[aria-label='{description}'] > rect") }

pub fn state_names(tab: BrowserTab) -> List<Text> { tab.texts(css(".state .name")) }

pub fn start_name(tab: BrowserTab) -> Text {
  [name] = tab.texts(css(".state:has(.start) .name")) else panic("one box has the start's marker")
  name
}

// Where the browser has drawn each element that matches, measured from the canvas's corner.
pub fn frames_of(tab: BrowserTab, target: Str) -> List<Frame> {
  canvas = tab.bounding_box(css("#canvas"))
  tab.bounding_boxes(target).map(box => Frame {
    center: Point { x: box.x + box.width / 2.0 - canvas.x, y: box.y + box.height / 2.0 - canvas.y },
    width: box.width,
    height: box.height,
  })
}

pub fn frame_of(tab: BrowserTab, target: Str) -> Frame {
  [frame] = frames_of(tab, target) else panic("one element matches")
  frame
}

pub fn middle_of(tab: BrowserTab, target: Str) -> Point { frame_of(tab, target).center }

// Presses on an element and moves away, without letting go.
pub fn pull(tab: BrowserTab, target: Str, dx: F64, dy: F64) {
  Point { x, y } = middle_of(tab, target)
  tab.point_at(css("#canvas"), x, y)
  tab.pointer_down()
  tab.point_at(css("#canvas"), x + dx / 2.0, y + dy / 2.0)
  tab.point_at(css("#canvas"), x + dx, y + dy)
}

pub fn zoom_in(tab: BrowserTab, times: Int) {
  for _ in 0..times { tab.click("Zoom in") }
}

pub fn add_state(tab: BrowserTab, name: Str) {
  tab.click("Add state")
  tab.type("Name", name)
  tab.click("Save")
}

pub fn label_arrow(tab: BrowserTab, event: Str, response: Str) {
  tab.type("Event", event)
  tab.type("Response", response)
  tab.press("enter")
}

pub fn add_arrow(tab: BrowserTab, from: Str, event: Str, response: Str, to: Str) {
  tab.click("Add arrow")
  tab.type("From", from)
  tab.type("To", to)
  label_arrow(tab, event, response)
}

// The rows of the table that's inside `parent`, with a bar between each two cells.
pub fn table_rows(tab: BrowserTab, parent: Str) -> List<Text> {
  cells = tab.texts(css("{parent} tbody tr:not([aria-hidden]) > *"))
  cells.chunks(tab.count(css("{parent} thead th"))).map(row => row.join(" | "))
}

pub fn choose_tab(tab: BrowserTab, name: Str) {
  at = tab.texts(css("[role=tab]")).find_where(label => label.starts_with(name))
    else panic("there's no such tab")
  tab.click(css("[role=tab]:nth-child({at + 1})"))
}

// `count` is the warning on the tab, and `flags` has each flagged event, as in "pay in Paid".
pub data Problems { count: Int, headings: List<Text>, flags: List<Text> }

// Reads Problems, and goes back to the tab that was open.
pub fn problems(tab: BrowserTab) -> Problems {
  was_open = tab.texts(css("[role=tab][aria-selected=true]"))[0]
  choose_tab(tab, "Problems")
  var flags = List<Text>()
  for number in 1..=tab.count(css(".finding.flagged")) {
    card = ".finding:nth-child({number} of .flagged)"
    heading = tab.texts(css("{card} h2"))[0]
    name = heading.cut_text(" doesn't handle").0
    flags.extend(tab.texts(css("{card} span")).map(event => "{event} in {name}"))
  }

  count = tab.texts(css("[role=tab] .badge.warning")).first()?.to_int() else 0
  headings = tab.texts(css(".finding h2"))
  choose_tab(tab, was_open)
  Problems { count, headings, flags }
}

pub fn open_script(tab: BrowserTab, number: Int) {
  tab.click(css(".script:nth-child({number}) .heading"))
}

pub fn choose_from_file_menu(tab: BrowserTab, item: Str) {
  tab.click("File")
  tab.click(item)
}

pub fn open_file(tab: BrowserTab, name: Str, text: Str) {
  tab.add_file(name, "application/json", text.bytes)
  tab.type(css("input[type=file]"), name)
}

// Opens a tab on this diagram, which is much quicker than drawing it.
pub fn open_with(diagram: Diagram) -> BrowserTab {
  tab = open_tab("/")
  load(tab, diagram)
  tab
}

// The diagram that it replaces has to be an example.
pub fn load(tab: BrowserTab, diagram: Diagram) {
  open_file(tab, "loaded.json", diagram_file.write(diagram))
}

// Chooses an item from the Export or the File menu, and returns the file that it gives.
pub fn download(tab: BrowserTab, item: Str, menu: Str = "Export") -> Text {
  tab.click(menu)
  tab.click(item)
  tab.downloads().last()?.text() else panic("there's a download")
}

pub fn save_to_file(tab: BrowserTab) -> Text { download(tab, "Save to a file", menu: "File") }

// Draws a new diagram by the forms, and lets the page place each state. Each row is a state, an
// event, a response and the next state.
pub fn draw(tab: BrowserTab, rows: [(Str, Str, Str, Str)]) {
  choose_from_file_menu(tab, "New diagram")
  add_state(tab, rows[0].0)
  for (from, event, response, to) in rows {
    if state_names(tab).has(to) {
      add_arrow(tab, from, event, response, to)
    } else {
      tab.click("Add arrow")
      tab.type("From", from)
      tab.type("New state's name", to)
      label_arrow(tab, event, response)
    }
  }
}
