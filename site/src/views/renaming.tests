import test_tabs { BrowserTab, css, open_tab, wait }
import ../rules/diagram { Spot }
import ../rules/examples { Example }
import ./steps {
  add_arrow, arrow, choose_tab, download, frame_of, label_arrow, open_file, open_with, problems,
  save_to_file, state_names, table_rows,
}

with test_tabs

const paid_cancel = "cancel from Paid to Refunded"

fn begin_rename(tab: BrowserTab, label: Str) {
  wait(1s)  // Or this could make a double click with the last.
  tab.click(arrow(label))
  tab.click("Rename event")
}

fn save_name(tab: BrowserTab, name: Str) {
  tab.type("Name", name)
  tab.click("Save")
}

fn rename(tab: BrowserTab, label: Str, name: Str) {
  begin_rename(tab, label)
  save_name(tab, name)
}

fn labels_with(tab: BrowserTab, event: Text) -> Int {
  tab.texts(css(".label .event")).count(shown => shown == event)
}

// The states that Table shows as ignoring the event.
fn ignoring(tab: BrowserTab, event: Str) -> List<Text> {
  names = state_names(tab)
  tab.click("Table")
  found = names.filter(name => tab.count(css("[aria-label='{event} in {name}: ignored']")) == 1)
  tab.click("Drawing")
  found
}

test "an event is renamed on each arrow, and the problems and the exports change only in its name" {
  set_time_limit(120s)
  tab = open_tab("/")
  (sheet, checklist) = (download(tab, "Download CSV"), download(tab, "Download Markdown"))
  begin_rename(tab, paid_cancel)
  expect tab.value("Name") == "cancel" and tab.is_visible("3 arrows have this event.")
  save_name(tab, "abandon order")
  expect labels_with(tab, "abandon order") == 3 and labels_with(tab, "cancel") == 0
  expect state_names(tab).has("Cancelled") and tab.count(css("dialog")) == 0
  expect download(tab, "Download CSV") == sheet.replace(",cancel,", ",abandon order,")
  expect download(tab, "Download CSV")
    .lines()
    .has("2,5,Paid,abandon order,money returned,Refunded,")
  expect download(tab, "Download Markdown") == checklist.replace("“cancel”", "“abandon order”")
  found = problems(tab)
  expect found.headings == ["Paid doesn't handle 1 event", "Shipped doesn't handle 2 events"]
  expect found.flags == ["pay in Paid", "abandon order in Shipped", "send back in Shipped"]
  expect ignoring(tab, "abandon order") == ["Basket", "Delivered", "Refunded", "Cancelled"]
}

test "the open script and the look-alikes show the new name at once" {
  set_time_limit(120s)
  tab = open_tab("/")
  script = table_rows(tab, ".script").join("\n")
  choose_tab(tab, "Look-alikes")
  tab.type("State B", "Basket")
  panel = tab.texts(css("[role=tabpanel]")).join("")
  expect script.contains("check out") and panel.contains("add item")
  rename(tab, "add item from Basket to Basket", "pick")
  expect tab.texts(css("[role=tabpanel]")).join("") == panel.replace("add item", "pick")
  choose_tab(tab, "Scripts")
  rename(tab, "check out from Basket to Awaiting payment", "buy")
  expect table_rows(tab, ".script").join("\n")
    == script.replace("add item", "pick").replace("check out", "buy")
}

test "a rename keeps the Thorough scripts, is one step of Undo, and is saved" {
  set_time_limit(120s)
  tab = open_tab("/")
  tab.click("Thorough")
  sheet = download(tab, "Download CSV")
  rename(tab, paid_cancel, "abandon order")
  expect tab.texts(css(".tallies span"))
    == ["49 ignored events tried", "3 flagged events not tried", "394 of 427 wrong turns caught"]
  renamed = sheet.replace(",cancel,", ",abandon order,")
  expect download(tab, "Download CSV") == renamed and renamed != sheet
  tab.click("Undo")
  expect labels_with(tab, "cancel") == 3 and download(tab, "Download CSV") == sheet
  expect tab.is_disabled("Undo")
  tab.click("Redo")
  expect labels_with(tab, "abandon order") == 3
  tab.reload()
  expect labels_with(tab, "abandon order") == 3 and download(tab, "Download CSV") == renamed

  file = save_to_file(tab)
  other = open_tab("/", browser: "colleague")
  open_file(other, "order.json", file)
  other.click("Thorough")
  expect labels_with(other, "abandon order") == 3 and download(other, "Download CSV") == renamed
}

test "after a rename, the old name is a new event" {
  set_time_limit(120s)
  tab = open_tab("/")
  rename(tab, paid_cancel, "abandon order")
  add_arrow(tab, "Basket", "cancel", "basket emptied", "Basket")
  expect problems(tab).flags.count(flag => flag.starts_with("cancel in ")) == 7
  expect problems(tab).count == 10
}

test "a rename that's refused or cancelled changes nothing, and responses keep the old word" {
  set_time_limit(120s)
  tab = open_with(Example.turnstile.diagram())
  saved = tab.stored(:unsent, "diagram")
  rename(tab, "coin from Locked to Unlocked", "   ")
  expect tab.texts(css("dialog [role=alert]")) == ["Give the event a name."]
  save_name(tab, " PUSH")
  expect tab.texts(css("dialog [role=alert]")) == ["Another event already has that name."]
  tab.type("Name", "token")
  tab.click("Cancel")
  expect labels_with(tab, "coin") == 2 and tab.stored(:unsent, "diagram") == saved
  rename(tab, "coin from Locked to Unlocked", "token")
  expect labels_with(tab, "token") == 2
  expect tab.has_text(arrow("token from Unlocked to Unlocked"), "coin returned")
}

test "saving the name that an event has makes no step of Undo" {
  tab = open_tab("/")
  begin_rename(tab, "ship from Paid to Shipped")
  expect tab.is_visible("1 arrow has this event.")
  tab.click("Save")
  expect tab.count(css("dialog")) == 0 and tab.is_disabled("Undo")
}

test "a rename reaches the arrows of a conflict, and those that can't be reached" {
  set_time_limit(120s)
  tab = open_with(Example.sign_in.diagram())
  begin_rename(tab, "bad password from Signed out to One strike")
  expect tab.is_visible("4 arrows have this event.")
  save_name(tab, "wrong password")
  expect tab.texts(css(".panel h2")) == ["A conflict is holding up the scripts"]
  expect tab.texts(css("[role=tabpanel] b")) == ["Two strikes", "wrong password"]
  rename(tab, "reset from Locked to Signed out", "reset password")
  expect tab.count(arrow("reset password from Suspended to Suspended")) == 1
  tab.click("Resolve the conflict")
  expect tab.texts(css(".conflict h2")) == ["Two strikes has 2 arrows for “wrong password”"]
}

test "Edit still changes one arrow alone" {
  tab = open_tab("/")
  tab.click(arrow(paid_cancel))
  tab.click("Edit")
  label_arrow(tab, "ask for refund", "money returned")
  expect labels_with(tab, "cancel") == 2 and problems(tab).count == 11
}

test "Edit to a deleted event's name brings back that event's ignore marks" {
  set_time_limit(120s)
  tab = open_tab("/")
  tab.press_in(arrow("ship from Paid to Shipped"), "delete")
  tab.press_in(arrow("add item from Basket to Basket"), "enter")
  label_arrow(tab, "ship", "total updated")
  expect problems(tab).flags.filter(flag => flag.starts_with("ship in ")) == ["ship in Paid"]
  expect ignoring(tab, "ship")
    == ["Awaiting payment", "Payment failed", "Shipped", "Delivered", "Refunded", "Cancelled"]
}

test "R renames the selected arrow's event, and the focus comes back to its label" {
  tab = open_tab("/")
  tab.press_in(arrow(paid_cancel), "r")
  expect tab.is_focused("Name") and tab.value("Name") == "cancel"
  tab.type("Name", "abandon order")
  tab.press("enter")
  expect tab.is_focused(arrow("abandon order from Paid to Refunded"))
}

test "a replay keeps its place through a rename, but starts over after an edit to its script" {
  set_time_limit(120s)
  tab = open_tab("/")
  tab.click("Go to step 2")
  rename(tab, "pay from Awaiting payment to Paid", "settle")
  expect tab.texts(css("[aria-current=step]")) == ["2"]
  expect tab.texts(css(".label.current .event")) == ["settle"]
  tab.click("Edit")
  label_arrow(tab, "settle", "thanked")
  expect tab.texts(css(".replay p")) == ["Start in Basket"]
}

test "only Rename event keeps a replay's place, and not its Undo or the same change by Edit" {
  set_time_limit(120s)
  tab = open_tab("/")
  tab.click("Go to step 2")
  rename(tab, "ship from Paid to Shipped", "post")
  rename(tab, "add item from Basket to Basket", "pick")
  tab.click("Undo")
  expect tab.texts(css(".replay p")) == ["Now in Paid"]
  if each(true, false) {
    tab.click("Undo")
  } else {
    tab.press_in(arrow("post from Paid to Shipped"), "enter")
    label_arrow(tab, "ship", "tracking sent")
  }

  expect tab.texts(css(".replay p")) == ["Start in Basket"]
}

// Presses Tab until the focus comes to the control.
fn tab_to(tab: BrowserTab, control: Str) {
  for _ in 0..60 {
    if tab.is_focused(control) { return }
    tab.press("tab")
  }

  panic("the Tab key comes to it")
}

test "an event's capitals are changed in Table with keys alone, and it keeps its column" {
  set_time_limit(120s)
  tab = open_tab("/")
  tab_to(tab, "Table")
  tab.press("enter")
  tab_to(tab, "Rename event pay")
  tab.press("enter")
  expect tab.is_focused("Name") and tab.value("Name") == "pay"
  expect tab.is_visible("2 arrows have this event.")
  tab.type("Name", " Pay ")
  tab.press("enter")
  expect tab.is_focused("Rename event Pay")
  expect tab.texts(css(".state-table thead th")).join(", ")
    == "State, add item, check out, Pay, decline, cancel, ship, deliver, send back"
  expect tab.texts(css(".state-table td:nth-child(4)")) == [
    "ignored", "receipt sent → Paid", "receipt sent → Paid", "unhandled",
    "ignored", "ignored", "ignored", "ignored",
  ]
  tab.click("Drawing")
  expect labels_with(tab, "Pay") == 2 and labels_with(tab, "pay") == 0 and problems(tab).count == 3
}

test "each event in Table has its own button, and Escape cancels the form" {
  set_time_limit(120s)
  tab = open_tab("/")
  tab.click("Table")
  for event in Example.order.diagram().events() {
    tab.click("Rename event {event}")
    expect tab.value("Name") == event
    tab.type("Name", "other")
    tab.press("escape")
  }

  expect tab.count(css("dialog")) == 0 and tab.is_disabled("Undo")
}

test "the browser asks before leaving a new name that's half typed" {
  is_typed = each(false, true)
  tab = open_tab("/")
  begin_rename(tab, paid_cancel)
  if is_typed { tab.type("Name", "aban") }
  tab.reload()
  expect tab.browser_messages().has("Leave site?") == is_typed
}

test "of two tabs that are renaming one event, the first to save closes the other's form" {
  (first, second) = (open_tab("/"), open_tab("/"))
  for tab in [first, second] { begin_rename(tab, paid_cancel) }
  first.type("Name", "call off")
  save_name(second, "abandon order")
  expect first.count(css("dialog")) == 0 and labels_with(first, "abandon order") == 3
}

test "boxes, and a label that was placed by hand, stay where they were" {
  tab = open_tab("/")
  tab.press_in(arrow(paid_cancel), "right")
  boxes = tab.bounding_boxes(css(".state > rect"))
  before = frame_of(tab, css(".selected > rect"))
  rename(tab, paid_cancel, "abandon the whole order")
  after = frame_of(tab, css(".selected > rect"))
  expect tab.bounding_boxes(css(".state > rect")) == boxes and after.width > before.width + 10.0
  expect after.center.minus(before.center).length() < 0.01
}

test "the view is refitted if a longer name pushes a label off the canvas" {
  var diagram = Example.turnstile.diagram()
  diagram.bend_arrow(1, Spot { x: 500, y: 0 })
  tab = open_with(diagram)
  rename(tab, "coin from Locked to Unlocked", "WWWWWWWWWWWWWWWWWWWWWWWWWW")
  canvas = tab.bounding_box(css("#canvas"))
  for label in tab.bounding_boxes(css(".label > rect")) {
    expect label.x >= canvas.x and label.x + label.width <= canvas.x + canvas.width
  }
}

test "a bent arrow's buttons all fit on a narrow screen" {
  set_time_limit(120s)
  tab = open_tab("/")
  tab.resize(each(320, 390, 830), 800)
  tab.press_in(arrow(paid_cancel), "right")
  bar = tab.bounding_box(css(".selection"))
  buttons = tab.bounding_boxes(css(".selection button"))
  expect buttons.size == 4 and bar.x >= 0.0
  for button in buttons {
    expect button.x >= bar.x and button.x + button.width <= bar.x + bar.width
  }
}
