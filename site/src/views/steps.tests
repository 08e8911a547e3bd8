// What the page tests do again and again.
import test_tabs { BrowserTab, css }
import ../rules/diagram { Diagram }
import ../rules/diagram_file

pub fn state(name: Str) -> Text { css("[aria-label='State {name}']") }

// The label of an arrow, such as "ship from Paid to Shipped".
pub fn arrow(description: Str) -> Text { css(".label[aria-label='{description}']") }

pub fn state_names(tab: BrowserTab) -> List<Text> { tab.texts(css(".state .name")) }

pub fn add_state(tab: BrowserTab, name: Str) {
  tab.click("Add state")
  tab.type("Name", name)
  tab.click("Save")
}

pub fn label_arrow(tab: BrowserTab, event: Str, response: Str) {
  tab.type("Event", event)
  tab.type("Response", response)
  tab.press("enter")
}

pub fn add_arrow(tab: BrowserTab, from: Str, event: Str, response: Str, to: Str) {
  tab.click("Add arrow")
  tab.type("From", from)
  tab.type("To", to)
  label_arrow(tab, event, response)
}

// The rows of the table that's inside `parent`, with a bar between each two cells.
pub fn table_rows(tab: BrowserTab, parent: Str) -> List<Text> {
  cells = tab.texts(css("{parent} tbody tr:not([aria-hidden]) > *"))
  cells.chunks(tab.count(css("{parent} thead th"))).map(row => row.join(" | "))
}

pub fn choose_tab(tab: BrowserTab, name: Str) {
  at = tab.texts(css("[role=tab]")).find_where(label => label.starts_with(name))
    else panic("there's no such tab")
  tab.click(css("[role=tab]:nth-child({at + 1})"))
}

// This is much quicker than drawing it. The diagram that it replaces has to be an example.
pub fn load(tab: BrowserTab, diagram: Diagram) {
  tab.add_file("loaded.json", "application/json", diagram_file.write(diagram).bytes)
  tab.type(css("input[type=file]"), "loaded.json")
}

pub fn download(tab: BrowserTab, item: Str) -> Text {
  tab.click("Export")
  tab.click(item)
  tab.downloads().last()?.text() else panic("there's a download")
}

// Draws a new diagram by the forms, and lets the page place each state. Each row is a state, an
// event, a response and the next state.
pub fn draw(tab: BrowserTab, rows: [(Str, Str, Str, Str)]) {
  tab.click("File")
  tab.click("New diagram")
  add_state(tab, rows[0].0)
  for (from, event, response, to) in rows {
    if state_names(tab).has(to) {
      add_arrow(tab, from, event, response, to)
    } else {
      tab.click("Add arrow")
      tab.type("From", from)
      tab.type("New state's name", to)
      label_arrow(tab, event, response)
    }
  }
}
