import test_tabs { BrowserTab, css, open_tab, wait }
import ../rules/examples { Example }
import ../rules/samples { diagram_of }
import ./steps { add_arrow, arrow, choose_tab, download, open_script, open_with, state, table_rows }

with test_tabs

fn current_state(tab: BrowserTab) -> List<Text> { tab.texts(css(".state.current .name")) }

test "the order's scripts are listed, with the first one's steps" {
  tab = open_tab("/")
  expect tab.texts(css(".coverage :is(h2, p)"))
    == ["12 of 12 arrows covered", "5 scripts, 16 steps"]
  expect tab.texts(css(".ordinal")) == ["1", "2", "3", "4", "5"]
  expect tab.texts(css(".open .heading strong")) == ["Basket → Refunded"]
  expect table_rows(tab, ".script") == [
    "1 | check out | card requested | Awaiting payment",
    "2 | pay | receipt sent | Paid",
    "3 | ship | tracking sent | Shipped",
    "4 | deliver | review invited | Delivered",
    "5 | send back | money returned | Refunded",
  ]

  expect tab.texts(css(".events")) == [
    "check out › decline › decline › pay › cancel",
    "check out › decline › cancel",
    "check out › cancel",
    "add item",
  ]
}

test "the open script's arrows are highlighted and numbered, and no others" {
  tab = open_tab("/")
  open_script(tab, 3)
  expect tab.texts(css(".label.tone-first .event")) == ["check out", "decline", "cancel"]
  expect tab.texts(css(".label .tag")) == ["1", "2", "3"]
  expect tab.has_text(arrow("cancel from Payment failed to Cancelled"), "3")
  expect tab.count(css(".arrow.tone-first")) == 3
  open_script(tab, 3)
  expect tab.count(css(".tone-first")) == 0
}

test "a replay walks the diagram, pauses, ends, and starts over" {
  tab = open_tab("/")
  expect current_state(tab) == ["Basket"]
  tab.click("Replay")
  wait(1.5s)
  expect current_state(tab) == ["Paid"] and tab.texts(css(".label.current .event")) == ["pay"]
  tab.click("Pause")
  wait(3s)
  expect tab.texts(css(".replay p")) == ["Now in Paid"]
  tab.click("Replay")
  wait(5s)
  expect current_state(tab) == ["Refunded"] and tab.is_disabled("Next step")
  tab.click("Replay")
  expect current_state(tab) == ["Awaiting payment"]
}

test "steps can be taken by hand, and another script begins at the start" {
  tab = open_tab("/")
  tab.click("Go to step 4")
  tab.click("Previous step")
  expect current_state(tab) == ["Shipped"] and tab.texts(css("[aria-current=step]")) == ["3"]
  open_script(tab, 5)
  expect tab.texts(css(".replay p")) == ["Start in Basket"]
}

test "moving the start in the middle of a replay rewrites the scripts" {
  tab = open_tab("/")
  open_script(tab, 2)
  tab.click("Replay")
  wait(3s)
  tab.click(state("Shipped"))
  tab.click("Start here")
  expect tab.texts(css(".coverage :is(h2, p)")) == ["2 of 12 arrows covered", "1 script, 2 steps"]
  expect tab.is_visible("The rest can't be reached from the start.")
  expect tab.texts(css(".replay p")) == ["Start in Shipped"] and tab.is_visible("Replay")
}

test "short scripts are more in number, and the choice is remembered" {
  tab = open_tab("/")
  tab.click("Short")
  tab.reload()
  expect tab.texts(css(".coverage :is(h2, p)"))
    == ["12 of 12 arrows covered", "7 scripts, 20 steps"]
}

test "a conflict holds up the scripts, and says where it is" {
  tab = open_tab("/")
  add_arrow(tab, "Paid", "Ship", "out of stock", "Refunded")
  expect tab.has_text(css(".finding"), "Paid has more than one arrow for ship")
  expect tab.count(css(".script")) == 0 and tab.count(css(".tone-first")) == 0
}

test "an invisible character in a pasted event doesn't hide its conflict" {
  tab = open_tab("/")
  add_arrow(tab, "Paid", "ship\u{200b}", "out of stock", "Refunded")
  expect tab.texts(css(".panel h2")) == ["A conflict is holding up the scripts"]
}

test "an ignored step is marked in the table, numbered on its box, and named there by the replay" {
  set_time_limit(120s)
  var diagram =
    diagram_of([("Open", "pay", "receipt", "Paid"), ("Paid", "refund", "money back", "Refunded")])
  diagram.set_ignored(2, "pay", true)
  tab = open_with(diagram)
  tab.click("Thorough")
  tab.click("Short")
  expect table_rows(tab, ".script") == [
    "1 | pay | receipt | Paid",
    "2 | pay | no response ignored on purpose | Paid",
    "3 | refund | money back | Refunded",
  ]

  expect tab.texts(css(".label .tag")) == ["1", "3"] and tab.count(css(".steps")) == 1
  expect tab.texts(css("[aria-label='State Paid'] .steps")) == ["2"]
  tab.click("Next step")
  expect tab.count(css(".note")) == 0
  tab.click("Next step")
  expect current_state(tab) == ["Paid"] and tab.count(css(".label.current")) == 0
  expect tab.texts(css(".note text")) == ["pay", "ignored at step 2"]
  (note, box) =
    (tab.bounding_box(css(".note rect")), tab.bounding_box(css(".state.current > rect")))
  expect 0.0 < box.y - note.y - note.height < 15.0 and (note.x - box.x).abs() < 15.0
  choose_tab(tab, "Problems")
  expect tab.count(css(".note, .steps")) == 0
  choose_tab(tab, "Scripts")
  tab.click("Next step")
  expect current_state(tab) == ["Refunded"] and tab.count(css(".note")) == 0
}

test "a label names the first three steps that take its arrow" {
  (ways_back, size, numbers) =
    each((3, "1 script, 6 steps", "1, 3, 5"), (4, "1 script, 8 steps", "1, 3, 5…"))
  var diagram = diagram_of([("Menu", "open", "shown", "Dialog")])
  for event in ["save", "cancel", "close", "escape"][..ways_back] {
    diagram.connect("Dialog", event, "closed", "Menu")
  }

  tab = open_with(diagram)
  expect tab.texts(css(".coverage p")) == [size]
  expect tab.texts(css("[aria-label='open from Menu to Dialog'] .tag")) == [numbers]
}

test "the page counts the arrows that can't be reached, but an export doesn't list them" {
  tab = open_with(Example.sign_in.diagram())
  choose_tab(tab, "Problems")
  tab.click("Delete try again → Two strikes")
  choose_tab(tab, "Scripts")
  expect tab.texts(css(".coverage :is(h2, p, small)"))
    == ["8 of 9 arrows covered", "2 scripts, 11 steps", "The rest can't be reached from the start."]
  for item in ["Download Markdown", "Download CSV"] {
    text = download(tab, item)
    expect text.contains("Locked") and not text.contains("Suspended")
  }
}
