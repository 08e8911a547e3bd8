import test_tabs { BrowserTab, css, open_tab }
import ../rules/diagram_file
import ../rules/tester { follow_checklist, follow_spreadsheet }
import ../views/steps { add_arrow, add_state, choose_tab, state, state_names, table_rows }

with test_tabs

test "every script is copied, and the download says the same" {
  tab = open_tab("/")
  tab.click("Export")
  tab.click("Copy as a checklist")
  copied = tab.copied() else ""
  expect copied.lines().count(line => line.contains("[ ]")) == 16
  expect copied.contains(
    "## Script 4: Basket → Cancelled\n\nStart in Basket.\n\n1. [ ] Send “check out”"
  )
  expect copied.contains("3. [ ] Send “ship”. Expect “tracking sent”, and to be in Shipped.")
  tab.click("Export")
  tab.click("Download Markdown")
  expect tab.downloads().map(file => (file.name, file.text())) == [("Online order.md", copied)]
}

test "the spreadsheet has a row for each step" {
  tab = open_tab("/")
  tab.click("Export")
  tab.click("Download CSV")
  text = tab.downloads()[0].text()
  expect text.lines().size == 17
  expect text.contains("2,4,Payment failed,pay,receipt sent,Paid,")
}

fn pick(tab: BrowserTab, item: Str) {
  tab.click("File")
  tab.click(item)
}

test "the downloads of an edited diagram replay on its file, at each length" {
  tab = open_tab("/")
  add_arrow(tab, "Refunded", "buy *again*", `says "hi", twice`, "Awaiting payment")
  tab.focus(state("Paid"))
  tab.click("Start here")
  pick(tab, "Save to a file")
  diagram = diagram_file.parse(last_download(tab))
  expect diagram.arrows.size == 13 and diagram.start == diagram.state_named("Paid")
  for length in ["Short", "Medium", "Long"] {
    tab.click(length)
    tab.click("Export")
    tab.click("Download Markdown")
    follow_checklist(diagram, last_download(tab))
    tab.click("Export")
    tab.click("Download CSV")
    follow_spreadsheet(
      diagram,
      last_download(tab).strip_prefix("\u{feff}") else panic("Excel needs the mark"),
    )
  }
}

fn last_download(tab: BrowserTab) -> Text {
  tab.downloads().last()?.text() else panic("there's a download")
}

test "a diagram that's saved to a file opens in another browser" {
  tab = open_tab("/")
  add_state(tab, "Lost")
  tab.type("Diagram title", "Parcels")
  pick(tab, "Save to a file")
  other = open_tab("/", browser: "colleague")
  other.add_file("Parcels.json", "application/json", tab.downloads()[0].body)
  other.type(css("input[type=file]"), "Parcels.json")
  expect state_names(other) == state_names(tab) and other.value("Diagram title") == "Parcels"
}

test "a file that isn't a diagram changes nothing" {
  tab = open_tab("/")
  tab.add_file("notes.json", "application/json", "hello".bytes)
  tab.type(css("input[type=file]"), "notes.json")
  expect tab.has_text(
    css(".toast"),
    "notes.json couldn't be opened. It isn't a diagram from this page.",
  )
  expect state_names(tab).size == 8
}

test "the page asks before it replaces someone's own work, but not an example" {
  tab = open_tab("/")
  pick(tab, "Example: Turnstile")
  expect state_names(tab) == ["Locked", "Unlocked"]
  add_state(tab, "Broken")
  pick(tab, "New diagram")
  tab.click("Cancel")
  expect state_names(tab).size == 3
  pick(tab, "New diagram")
  tab.click("Replace")
  expect state_names(tab).is_empty()
  tab.click("Undo")
  expect state_names(tab).size == 3
}

test "an empty diagram says what to do on every tab, and soon has a script" {
  tab = open_tab("/")
  pick(tab, "New diagram")
  expect tab.is_visible("Where does your feature begin?") and tab.is_disabled("Add arrow")
  for name in ["Problems", "Look-alikes", "Scripts"] {
    choose_tab(tab, name)
    expect tab.count(css(".panel .empty")) == 1
  }

  add_state(tab, "Off")
  add_arrow(tab, "Off", "press", "clicks", "Off")
  expect table_rows(tab, ".script") == ["1 | press | clicks | Off"]
}

test "a title is someone's own work, even before there's a state" {
  tab = open_tab("/")
  pick(tab, "New diagram")
  tab.type("Diagram title", "Parcels")
  pick(tab, "Example: Turnstile")
  expect tab.is_visible("Replace “Parcels”?")
}
