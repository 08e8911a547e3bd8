import test_tabs { BrowserTab, css, open_tab }
import ../rules/examples { Example }
import ../rules/samples { diagram_of }
import ./steps {
  add_arrow, choose_from_file_menu, label_arrow, load, open_with, problems, table_rows,
}

with test_tabs

test "the table says what each state does with each event" {
  tab = open_tab("/")
  choose_from_file_menu(tab, "Example: Turnstile")
  add_arrow(tab, "Locked", "name", "beeps", "Locked")
  tab.click("Table")
  expect tab.texts(css(".state-table thead th")) == ["State", "coin", "push", "name"]
  expect table_rows(tab, ".state-table") == [
    "Locked | unlocks → Unlocked | holds firm → Locked | beeps → Locked",
    "Unlocked | coin returned → Unlocked | turns and locks → Locked | unhandled",
  ]
}

test "an ignored event can be flagged again, and then given an arrow" {
  tab = open_tab("/")
  tab.click("Table")
  tab.click("pay in Basket: ignored")
  tab.click("Flag it as unhandled")
  expect problems(tab).count == 4
  tab.click("pay in Basket: unhandled")
  tab.click("Draw its arrow")
  label_arrow(tab, "pay", "too soon")
  expect table_rows(tab, ".state-table")[0].contains("| too soon → Basket | ignored")
}

// Whether the browser has drawn all of this row's name inside its cell.
fn shows_whole_name(tab: BrowserTab, row: Str) -> Bool {
  cell = tab.bounding_box(css("{row} > :first-child"))
  name = tab.bounding_box(css("{row} b"))
  cell.x <= name.x <= cell.x + cell.width - name.width
    and cell.y <= name.y <= cell.y + cell.height - name.height
}

test "names that differ only at their ends are shown in full, and every column can still be used" {
  set_time_limit(180s)
  names: List<Text> = [
    "Basket",
    "PAYMENT_PENDING",
    "PAYMENT_FAILED",
    "PAYMENT_RECEIVED",
    "Authenticating",
    "Authenticated",
    "{"m".repeat(79)}a",
    "{"m".repeat(79)}b",
  ]

  var diagram = Example.order.diagram()
  for at, name in names { diagram.rename_state(at + 1, name) }
  tab = open_tab("/")
  (width, height) = each((1400, 900), (390, 800))
  tab.resize(width, height)
  load(tab, diagram)
  tab.click("Table")
  expect tab.texts(css(".state-table tbody b")) == names
  for number in 1..=names.size {
    expect shows_whole_name(tab, ".state-table tr:nth-child({number} of :has(b))")
  }

  for event in diagram.events() {
    tab.click("{event} in {names[7]}: ignored")
    tab.click("Flag it as unhandled")
  }

  expect problems(tab).count == 11
}

test "no table cuts off a name, whatever it's made of and however long its words are" {
  set_time_limit(180s)
  char = each("i", "W", "ש", "支", "👩\u{200d}💻")
  names = [12, 13, 26, 78].map(word => "{char.repeat(word)} {char.repeat(79 - word)}")
    + [char.repeat(300)]
  tab = open_with(
    diagram_of(List.filled_by(4, at => (names[at][..], "next", "ok", names[at + 1][..])))
  )
  tab.click("Table")
  for (width, height) in [(1400, 900), (390, 800)] {
    tab.resize(width, height)
    expect tab.texts(css(".state-table tbody b")) == names
    for number in 1..=names.size {
      expect shows_whole_name(tab, ".state-table tr:nth-child({number} of :has(b))")
    }

    // The open script's steps name the states too.
    expect tab.count(css(".script tbody .row-link")) == 4
    expect not tab.overflows_horizontally(css("tbody tr > *"))

    // The names stay in view as the table scrolls, so they have to leave room for an event.
    name_width = tab.bounding_box(css(".state-table th:first-child")).width
    expect name_width + F64(event_width) < tab.bounding_box(css(".pin-first")).width
  }
}
