import test_tabs { css, open_tab }
import ../rules/diagram_file
import ../rules/tester { follow_checklist, follow_spreadsheet }
import ../views/steps {
  add_arrow, add_state, choose_from_file_menu, choose_tab, download, open_file, problems,
  save_to_file, state, state_names, table_rows,
}

with test_tabs

test "every script is copied, and the download says the same" {
  tab = open_tab("/")
  tab.click("Export")
  tab.click("Copy as a checklist")
  copied = tab.copied() else ""
  expect copied.lines().count(line => line.contains("[ ]")) == 16
  expect copied.contains(
    "## Script 4: Basket → Cancelled\n\nStart in Basket.\n\n1. [ ] Send “check out”"
  )
  expect copied.contains("3. [ ] Send “ship”. Expect “tracking sent”, and to be in Shipped.")
  tab.click("Export")
  tab.click("Download Markdown")
  expect tab.downloads().map(file => (file.name, file.text())) == [("Online order.md", copied)]
}

test "the spreadsheet has a row for each step" {
  tab = open_tab("/")
  text = download(tab, "Download CSV")
  expect text.lines().size == 17
  expect text.contains("2,4,Payment failed,pay,receipt sent,Paid,")
}

test "the downloads of an edited diagram replay on its file, at each length" {
  tab = open_tab("/")
  add_arrow(tab, "Refunded", "buy *again*", `says "hi", twice`, "Awaiting payment")
  tab.focus(state("Paid"))
  tab.click("Start here")
  diagram = diagram_file.parse(save_to_file(tab))
  expect diagram.arrows.size == 13 and diagram.start == diagram.state_named("Paid")
  for length in ["Short", "Medium", "Long"] {
    tab.click(length)
    follow_checklist(diagram, download(tab, "Download Markdown"))
    follow_spreadsheet(
      diagram,
      download(tab, "Download CSV").strip_prefix("\u{feff}")
        else panic("Excel needs a byte order mark"),
    )
  }
}

test "a diagram that's saved to a file opens in another browser" {
  tab = open_tab("/")
  add_state(tab, "Lost")
  tab.type("Diagram title", "Parcels")
  file = save_to_file(tab)
  other = open_tab("/", browser: "colleague")
  open_file(other, "Parcels.json", file)
  expect state_names(other) == state_names(tab) and other.value("Diagram title") == "Parcels"
}

test "a file that isn't a diagram changes nothing" {
  tab = open_tab("/")
  open_file(tab, "notes.json", "hello")
  expect tab.has_text(
    css(".toast"),
    "notes.json couldn't be opened. It isn't a diagram from this page.",
  )
  expect state_names(tab).size == 8
}

test "the page asks before it replaces someone's own work, but not an example" {
  tab = open_tab("/")
  choose_from_file_menu(tab, "Example: Turnstile")
  expect state_names(tab) == ["Locked", "Unlocked"]
  add_state(tab, "Broken")
  choose_from_file_menu(tab, "New diagram")
  tab.click("Cancel")
  expect state_names(tab).size == 3
  choose_from_file_menu(tab, "New diagram")
  tab.click("Replace")
  expect state_names(tab).is_empty()
  tab.click("Undo")
  expect state_names(tab).size == 3
}

test "an empty diagram says what to do on every tab, and soon has a script" {
  tab = open_tab("/")
  choose_from_file_menu(tab, "New diagram")
  expect tab.is_visible("Where does your feature begin?") and tab.is_disabled("Add arrow")
  for name in ["Problems", "Look-alikes", "Scripts"] {
    choose_tab(tab, name)
    expect tab.count(css(".panel .empty")) == 1
  }

  add_state(tab, "Off")
  add_arrow(tab, "Off", "press", "clicks", "Off")
  expect table_rows(tab, ".script") == ["1 | press | clicks | Off"]
}

test "a title is someone's own work, even before there's a state" {
  tab = open_tab("/")
  choose_from_file_menu(tab, "New diagram")
  tab.type("Diagram title", "Parcels")
  choose_from_file_menu(tab, "Example: Turnstile")
  expect tab.is_visible("Replace “Parcels”?")
}

const file_with_misspelled_field = [
  `{"states": [{"name": "Open", "at": {"x": 0, "y": 0}},`,
  `{"name": "Paid", "at": {"x": 400, "y": 0}, "ignore": ["pay"]}],`,
  `"arrows": [{"from": "Open", "event": "pay", "response": "receipt", "to": "Paid"}]}`,
].join("")

test "a file's unknown fields are dropped, with no message" {
  tab = open_tab("/")
  open_file(tab, "slip.json", file_with_misspelled_field)
  expect tab.count(css(".toast, .alert")) == 0 and problems(tab).flags == ["pay in Paid"]
  saved = save_to_file(tab)
  from_paid = saved.cut_text(`"name": "Paid"`).1 else panic("Paid is saved")
  expect from_paid.contains(`"ignored": []`) and not saved.contains(`"ignore"`)
}
