import test_tabs { BrowserTab, css, open_tab }
import ../rules/samples { diagram_of }
import ./steps {
  add_arrow, add_state, arrow, choose_tab, download, draw, frame_of, label_box_of, load, open_with,
  problems, state_names, table_rows,
}

with test_tabs

fn open_look_alikes() -> BrowserTab {
  tab = open_tab("/")
  choose_tab(tab, "Look-alikes")
  tab
}

fn verdict(tab: BrowserTab) -> List<Text> { tab.texts(css(".verdict b")) }

test "alike states are offered for merging, which Undo reverses" {
  tab = open_look_alikes()
  expect tab.texts(css(".alike h2"))
    == ["Awaiting payment and Payment failed respond alike", "Refunded and Cancelled respond alike"]

  expect verdict(tab) == ["Alike."] and tab.texts(css("[role=tab] .badge")) == ["5", "3", "2"]
  tab.click("Merge into Awaiting payment")
  expect not state_names(tab).has("Payment failed") and tab.count(css(".arrow")) == 9
  expect tab.count(arrow("decline from Awaiting payment to Awaiting payment")) == 1
  tab.click("Undo")
  expect state_names(tab).has("Payment failed") and tab.count(css(".arrow")) == 12
}

test "three alike states merge into whichever is chosen" {
  tab = open_look_alikes()
  add_state(tab, "Closed")
  expect tab.is_visible("Refunded, Cancelled and Closed respond alike")
  tab.click("Merge into Closed")
  expect state_names(tab).size == 7 and tab.count(css(".label[aria-label$='to Closed']")) == 4
}

test "after a merge, what any of the states left unhandled is flagged, whichever is kept" {
  kept = each("Closed", "Refunded")
  tab = open_look_alikes()
  add_state(tab, "Closed")
  tab.click("Merge into {kept}")
  expect problems(tab).count == 11
}

test "different states are shown with the events that tell them apart" {
  tab = open_look_alikes()
  add_arrow(tab, "Refunded", "deliver", "review invited", "Cancelled")
  tab.type("State A", "Shipped")
  tab.type("State B", "Refunded")
  expect verdict(tab) == ["Different."]
  expect table_rows(tab, ".verdict") == [
    "1 | deliver | review invited | review invited",
    "2 | send back | money returned | no response",
  ]

  expect tab.texts(css(".label.tone-first .tag")) == ["A1", "A2"]
  expect tab.texts(css(".label.tone-second .tag")) == ["B1"]
}

test "states that a conflict hides are called neither alike nor different" {
  tab = open_look_alikes()
  add_arrow(tab, "Paid", "ship", "out of stock", "Refunded")
  tab.type("State A", "Awaiting payment")
  tab.type("State B", "Payment failed")
  expect verdict(tab) == ["Can't tell yet."] and tab.count(css(".alike")) == 1
}

test "the comparison moves on when one of its states is merged away" {
  tab = open_look_alikes()
  tab.type("State B", "Cancelled")
  expect verdict(tab) == ["Different."]
  tab.click("Merge into Refunded")
  expect tab.texts(css(".state.current .name")) == ["Awaiting payment", "Payment failed"]
  tab.type("State B", "Awaiting payment")
  expect tab.is_visible("That's the same state twice. Choose another.")
}

test "responses that read the same don't tell two states apart" {
  tab = open_look_alikes()
  add_arrow(tab, "Refunded", "ask", "café", "Refunded")
  add_arrow(tab, "Cancelled", "ask", "cafe\u{301}", "Cancelled")
  tab.type("State A", "Refunded")
  tab.type("State B", "Cancelled")
  expect verdict(tab) == ["Alike."]
}

// Compares Paid, which gives this response to cancel, with Cancelled, which has no arrows out.
fn open_paid_and_cancelled(response: Str) -> BrowserTab {
  tab = open_look_alikes()
  draw(tab, [
    ("Open", "pay", "receipt", "Paid"),
    ("Open", "cancel", "notice", "Cancelled"),
    ("Paid", "cancel", response, "Paid"),
  ])

  tab.type("State A", "Paid")
  tab.type("State B", "Cancelled")
  tab
}

test "a silent arrow doesn't tell its state apart from one that has no arrow" {
  set_time_limit(120s)
  tab = open_paid_and_cancelled(each("no response", "No  Response"))
  expect verdict(tab) == ["Alike."]
  expect tab.texts(css(".alike h2")) == ["Paid and Cancelled respond alike"]
  tab.click("Merge into Cancelled")
  expect state_names(tab) == ["Open", "Cancelled"] and tab.count(css(".arrow")) == 2
  expect tab.count(css(".label[aria-label$='from Open to Cancelled']")) == 2
}

test "no other words make an arrow silent" {
  tab = open_paid_and_cancelled("none")
  expect verdict(tab) == ["Different."] and tab.count(css(".alike")) == 0
  expect table_rows(tab, ".verdict") == ["1 | cancel | none | no response"]
}

test "a silent arrow handles its event, is in the scripts as typed, and can conflict" {
  set_time_limit(120s)
  response = each("no response", "No Response")
  tab = open_paid_and_cancelled(response)
  found = problems(tab)
  expect found.headings == ["Paid doesn't handle 1 event", "Cancelled doesn't handle 2 events"]
  expect found.flags == ["pay in Paid", "pay in Cancelled", "cancel in Cancelled"]
  choose_tab(tab, "Scripts")
  expect tab.is_visible("3 of 3 arrows covered")
  expect table_rows(tab, ".script")
    == ["1 | pay | receipt | Paid", "2 | cancel | {response} | Paid"]

  add_arrow(tab, "Paid", "cancel", "refund", "Cancelled")
  expect tab.has_text(css(".finding"), "Paid has more than one arrow for cancel")
  expect tab.count(css(".script")) == 0
  choose_tab(tab, "Look-alikes")
  tab.type("State A", "Paid")
  tab.type("State B", "Cancelled")
  expect verdict(tab) == ["Can't tell yet."]
}

test "a silent arrow leads on, and reads in the evidence as a missing one does" {
  set_time_limit(120s)
  tab = open_look_alikes()
  draw(tab, [
    ("Out", "sign in", "welcome", "In"),
    ("In", "view", "page", "In"),
    ("In", "wait", each("no response", "NO RESPONSE"), "Out"),
    ("Out", "remember me", "welcome", "Kept"),
    ("Kept", "view", "page", "Kept"),
  ])

  tab.type("State A", "In")
  tab.type("State B", "Kept")
  expect verdict(tab) == ["Different."] and tab.count(css(".alike")) == 0
  expect table_rows(tab, ".verdict")
    == ["1 | wait | no response | no response", "2 | sign in | welcome | no response"]
  expect tab.count(css(".verdict i")) == 3
}

test "an offer says that no arrow leaves its states only if none leaves any of them" {
  tab = open_look_alikes()
  offer = css(".alike:nth-child(2)")
  expect tab.has_text(offer, "No arrow leaves them")
  add_arrow(tab, "Cancelled", "cancel", "no response", "Cancelled")
  expect tab.has_text(offer, "Refunded and Cancelled respond alike")
  expect tab.has_text(offer, "No sequence of events tells them apart.")
}

test "a flag outlasts the merge of its state, so no Thorough script sends its event" {
  set_time_limit(120s)
  others: List<Text> = ["pay in Paid", "cancel in Shipped", "send back in Shipped"]
  tab = open_look_alikes()
  tab.click("Table")
  tab.click("pay in Cancelled: ignored")
  tab.click("Flag it as unhandled")
  tab.click("Merge into Refunded")
  expect problems(tab).flags == others + ["pay in Refunded"]
  choose_tab(tab, "Scripts")
  tab.click("Thorough")
  expect tab.texts(css(".tallies span"))
    == ["40 ignored events tried", "4 flagged events not tried", "299 of 312 wrong turns caught"]
  sent = download(tab, "Download CSV")
  expect sent.contains(",Refunded,ship,") and not sent.contains(",Refunded,pay,")

  tab.click("Undo")
  expect problems(tab).flags == others + ["pay in Cancelled"]
  expect tab.is_visible("pay in Refunded: ignored")
  tab.click("Undo")
  choose_tab(tab, "Look-alikes")
  tab.click("Merge into Refunded")
  expect problems(tab).flags == others
}

// Each pair is a state and an event that it ignores.
fn open_ignoring(rows: [(Str, Str, Str, Str)], marks: [(Str, Str)]) -> BrowserTab {
  var diagram = diagram_of(rows)
  for (name, event) in marks {
    diagram.set_ignored(diagram.state_named(name) else panic("it's in a row"), event, true)
  }

  tab = open_look_alikes()
  load(tab, diagram)
  tab
}

test "the kept state gets the flags of every state in its group" {
  set_time_limit(120s)
  rows = [
    ("Open", "pay", "receipt", "Paid"),
    ("Open", "cancel", "notice", "Cancelled"),
    ("Open", "expire", "reminder", "Expired"),
  ]

  tab = open_ignoring(rows, [
    ("Paid", "pay"),
    ("Paid", "cancel"),
    ("Paid", "expire"),
    ("Cancelled", "cancel"),
    ("Cancelled", "expire"),
    ("Expired", "pay"),
    ("Expired", "expire"),
  ])

  expect problems(tab).flags == ["pay in Cancelled", "cancel in Expired"]
  tab.click("Merge into Paid")
  expect problems(tab).flags == ["pay in Paid", "cancel in Paid"]
  tab.click("Undo")
  tab.click("Merge into Expired")
  expect problems(tab).flags == ["pay in Expired", "cancel in Expired"]
}

test "an event that the other state had a silent arrow for is still ignored after a merge" {
  set_time_limit(120s)
  rows = [
    ("Open", "pay", "receipt", "Paid"),
    ("Open", "cancel", "notice", "Cancelled"),
    ("Paid", "cancel", "no response", "Paid"),
  ]

  tab = open_ignoring(rows, [("Cancelled", "pay"), ("Cancelled", "cancel")])
  expect problems(tab).flags == ["pay in Paid"]
  tab.click("Merge into Cancelled")
  expect problems(tab).flags == ["pay in Cancelled"]
}

test "a merge unbends only the arrows that it redirects, and keeps the states in their order" {
  set_time_limit(120s)
  (ship, cancel) = ("ship from Paid to Shipped", "cancel from Payment failed to Cancelled")
  tab = open_look_alikes()
  for (label, key) in [(ship, "down"), (cancel, "right")] {
    tab.click(arrow(label))
    tab.press(key)
  }

  put = [ship, cancel].map(label => frame_of(tab, label_box_of(label)))
  tab.click("Merge into Refunded")
  expect frame_of(tab, label_box_of(ship)) == put[0] and offers_unbend(tab, ship)
  expect not offers_unbend(tab, "cancel from Payment failed to Refunded")
  expect tab.count(css(".arrow")) == 12
  tab.click("Table")
  expect tab.texts(css(".state-table tbody b"))
    == ["Basket", "Awaiting payment", "Payment failed", "Paid", "Shipped", "Delivered", "Refunded"]

  tab.click("Drawing")
  tab.click("Undo")
  expect [ship, cancel].map(label => frame_of(tab, label_box_of(label))) == put
  expect offers_unbend(tab, ship) and offers_unbend(tab, cancel)
}

fn offers_unbend(tab: BrowserTab, label: Str) -> Bool {
  tab.focus(arrow(label))
  expect tab.is_visible("Edit")
  tab.is_visible("Unbend")
}

test "a label that both states' trails take has the numbers of both" {
  tab = open_with(diagram_of([
    ("One", "next", "ok", "Two"),
    ("Two", "next", "ok", "Three"),
    ("Three", "next", "done", "One"),
  ]))

  choose_tab(tab, "Look-alikes")
  tab.type("State A", "One")
  tab.type("State B", "Two")
  expect verdict(tab) == ["Different."]
  expect table_rows(tab, ".verdict") == ["1 | next | ok | ok", "2 | next | ok | done"]
  expect tab.texts(css(".label .tag")) == ["A1", "A2, B1", "B2"]
}
