import test_tabs { BrowserTab, css, open_tab, wait }
import ../rules/diagram { Diagram }
import ../rules/examples { Example }
import ../rules/samples { diagram_of, ring, subscription, with_all_ignored }
import ../rules/tester { follow_checklist }
import ./steps { add_arrow, add_state, arrow, choose_tab, download, load, open_with, state }

with test_tabs

fn open_thorough(diagram: Diagram) -> BrowserTab {
  tab = open_with(diagram)
  tab.click("Thorough")
  tab
}

fn refunds() -> Diagram {
  diagram_of([("Open", "pay", "receipt", "Paid"), ("Paid", "refund", "money back", "Refunded")])
}

fn summary(tab: BrowserTab) -> List<Text> { tab.texts(css(".coverage h2, .tallies span")) }
fn size(tab: BrowserTab) -> Text { tab.texts(css(".coverage p")).join("") }

fn sent(tab: BrowserTab) -> List<Text> {
  tab.texts(css(".script tbody tr:not([aria-hidden]) > :nth-child(2)"))
}

fn listed(tab: BrowserTab) -> List<Text> {
  tab.texts(css(".misses li > *")).chunks(2).map(entry => entry.join(": "))
}

fn in_problems(tab: BrowserTab, buttons: [Str]) {
  tab.click("See Problems")
  for button in buttons { tab.click(button) }
  choose_tab(tab, "Scripts")
}

test "Thorough is off at first and is remembered, and switching it off brings the old scripts back" {
  set_time_limit(120s)
  tab = open_with(Example.turnstile.diagram())
  expect not tab.is_checked("Thorough") and summary(tab) == ["4 of 4 arrows covered"]
  ordinary = download(tab, "Download CSV")
  tab.click("Thorough")
  tab.reload()
  expect tab.is_checked("Thorough") and download(tab, "Download CSV") != ordinary
  expect summary(tab) == [
    "4 of 4 arrows covered",
    "0 ignored events tried",
    "0 flagged events not tried",
    "4 of 4 wrong turns caught",
  ]
  expect tab.count(css(".misses")) == 0 and not tab.is_visible("See Problems")
  tab.click("Thorough")
  expect download(tab, "Download CSV") == ordinary and summary(tab) == ["4 of 4 arrows covered"]
}

test "wrong turns that would take a flagged event are listed, and follow an ignore and its Undo" {
  set_time_limit(120s)
  tab = open_thorough(refunds())
  tab.click("Short")
  at_first = summary(tab)
  expect at_first == [
    "2 of 2 arrows covered",
    "0 ignored events tried",
    "4 flagged events not tried",
    "2 of 4 wrong turns caught",
  ]
  expect size(tab) == "1 script, 2 steps" and sent(tab) == ["pay", "refund"]
  expect listed(tab) == [
    "Open in place of Refunded: 1 wrong turn. It would take a flagged event.",
    "Paid in place of Refunded: 1 wrong turn. It would take a flagged event.",
  ]

  in_problems(tab, ["Ignore pay in Paid"])
  expect summary(tab)[1..]
    == ["1 ignored event tried", "3 flagged events not tried", "4 of 6 wrong turns caught"]
  expect size(tab) == "1 script, 3 steps" and sent(tab) == ["pay", "pay", "refund"]
  expect download(tab, "Download CSV").lines()[2] == "1,2,Paid,pay,no response,Paid,"
  tab.click("Undo")
  expect summary(tab) == at_first and sent(tab) == ["pay", "refund"]
}

test "only reachable states and events on arrows count, and a conflict holds up the scripts" {
  set_time_limit(120s)
  tab = open_thorough(refunds())
  tab.click("Short")
  in_problems(tab, ["Ignore refund in Open", "Ignore pay in Paid", "Ignore all in Refunded"])
  all_ignored = summary(tab)
  expect all_ignored[1..]
    == ["4 ignored events tried", "0 flagged events not tried", "12 of 12 wrong turns caught"]
  add_state(tab, "Archived")
  expect summary(tab) == all_ignored
  choose_tab(tab, "Problems")
  tab.click("Ignore all in Archived")
  choose_tab(tab, "Scripts")
  expect summary(tab) == all_ignored

  tab.focus(arrow("refund from Paid to Refunded"))
  tab.press("delete")
  expect size(tab) == "1 script, 3 steps" and sent(tab) == ["pay", "pay", "pay"]
  expect summary(tab)[1..]
    == ["1 ignored event tried", "0 flagged events not tried", "2 of 2 wrong turns caught"]

  add_arrow(tab, "Open", "pay", "declined", "Open")
  expect tab.texts(css(".panel h2")) == ["A conflict is holding up the scripts"]
  expect tab.count(css(".script, .tallies")) == 0 and tab.is_checked("Thorough")
}

test "the order's look-alikes hide some wrong turns, until they're merged" {
  set_time_limit(120s)
  tab = open_tab("/")
  tab.click("Thorough")
  expect summary(tab) == [
    "12 of 12 arrows covered",
    "49 ignored events tried",
    "3 flagged events not tried",
    "394 of 427 wrong turns caught",
  ]
  expect listed(tab) == [
    "Payment failed in place of Awaiting payment: 6 wrong turns. The two states are look-alikes.",
    "Awaiting payment in place of Payment failed: 7 wrong turns. The two states are look-alikes.",
    "Refunded in place of Cancelled: 10 wrong turns. The two states are look-alikes.",
    "Cancelled in place of Refunded: 10 wrong turns. The two states are look-alikes.",
  ]

  sheet = download(tab, "Download CSV")
  expect sheet.contains(",Shipped,pay,no response,Shipped,")
  for flagged in [",Paid,pay,", ",Shipped,cancel,", ",Shipped,send back,"] {
    expect not sheet.contains(flagged)
  }

  follow_checklist(Example.order.diagram(), download(tab, "Download Markdown"), is_thorough: true)

  choose_tab(tab, "Look-alikes")
  tab.click("Merge into Awaiting payment")
  tab.click("Merge into Cancelled")
  choose_tab(tab, "Scripts")
  expect summary(tab)[1..]
    == ["36 ignored events tried", "3 flagged events not tried", "225 of 225 wrong turns caught"]
  expect listed(tab).is_empty()
}

test "every wrong turn in the subscription is caught, though its flagged events aren't tried" {
  expect summary(open_thorough(diagram_of(subscription)))[2..]
    == ["43 flagged events not tried", "147 of 147 wrong turns caught"]
}

test "a script goes over its length to see that a silent arrow stayed where it should" {
  tab = open_thorough(diagram_of([
    ("Fresh", "bad password", "try again", "One"),
    ("One", "bad password", "try again", "Two"),
    ("Two", "bad password", "locked out", "Locked"),
    ("Locked", "bad password", "no response", "Locked"),
  ]))

  tab.click("Short")
  expect size(tab) == "1 script, 5 steps" and summary(tab)[3] == "12 of 12 wrong turns caught"
  tab.click("Thorough")
  expect size(tab) == "1 script, 4 steps"
}

test "a ring of 30 states is Thorough, and one of 31 gets the ordinary script" {
  set_time_limit(120s)
  tab = open_thorough(ring(30))
  expect summary(tab)[3] == "870 of 870 wrong turns caught" and tab.count(css(".panel .alert")) == 0
  larger = open_tab("/", browser: "other")
  load(larger, ring(31))
  larger.click("Thorough")
  expect larger.has_text(css(".panel .alert"), "too large for Thorough")
  expect summary(larger) == ["31 of 31 arrows covered"] and size(larger) == "1 script, 31 steps"
}

test "a start that has no arrows still has its ignored events tried" {
  var diagram = refunds()
  diagram.set_start(3)
  diagram.set_ignored(3, "pay", true)
  tab = open_thorough(diagram)
  expect summary(tab) == [
    "0 of 2 arrows covered",
    "1 ignored event tried",
    "1 flagged event not tried",
    "0 of 0 wrong turns caught",
  ]
  expect sent(tab) == ["pay"]
}

test "moving a box changes neither the scripts nor the replay" {
  set_time_limit(120s)
  tab = open_tab("/")
  tab.click("Thorough")
  tab.click("Go to step 2")
  before = download(tab, "Download CSV")
  tab.focus(state("Paid"))
  tab.press("down")
  expect not tab.is_disabled("Undo") and tab.texts(css("[aria-current=step]")) == ["2"]
  expect download(tab, "Download CSV") == before
}

test "with 20 states and 10 events, only the scripts in view are drawn, and the last can be opened" {
  set_time_limit(120s)
  var diagram = ring(20)
  for n in 1..10 { diagram.connect("S{n}", "event {n}", "ok", "S{n * 2}") }
  tab = open_thorough(with_all_ignored(diagram))
  tab.click("Short")
  expect summary(tab)[1..] == [
    "171 ignored events tried",
    "0 flagged events not tried",
    "3,800 of 3,800 wrong turns caught",
  ]
  count = size(tab).cut(' ').0
  expect count.to_int() is some(number) and number > 200 and tab.count(css(".script")) < 100
  for _ in 0..3 {
    tab.scroll_by(css("[role=tabpanel]"), 0.0, 100_000.0)
    wait(1s)
  }

  tab.click(css(".heading .ordinal", text: count))
  expect tab.texts(css(".open .ordinal")) == [count] and tab.is_visible("Replay")
}

test "a conflict holds up a diagram that's too large, whose size is only mentioned afterward" {
  set_time_limit(120s)
  var diagram = ring(31)
  diagram.connect("S5", "next", "skip", "S7")
  tab = open_thorough(diagram)
  expect tab.texts(css(".panel h2")) == ["A conflict is holding up the scripts"]
  expect tab.texts(css("[role=tabpanel] b")) == ["S5", "next"]
  expect tab.count(css(".panel .alert")) == 0
  tab.press_in(arrow("next from S5 to S7"), "delete")
  expect tab.has_text(css(".panel .alert"), "too large for Thorough")
  expect size(tab) == "1 script, 31 steps"
}
