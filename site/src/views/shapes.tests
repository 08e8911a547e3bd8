import test_tabs { BrowserTab, css, open_tab }
import ../rules/diagram { Diagram, Spot }
import ../rules/samples { diagram_of, subscription, with_all_ignored }
import ./steps {
  draw, frame_of, frames_of, label_box_of, middle_of, open_script, open_with, pull, state, zoom_in,
}

with test_tabs

fn open_subscription() -> BrowserTab {
  tab = open_tab("/")
  draw(tab, subscription)
  tab
}

fn overlapping_pairs(tab: BrowserTab) -> Int {
  frames = frames_of(tab, css(":is(.state, .label) > rect"))
  frames.sum(frame => frames.count(other => other.overlaps(frame)) - 1) / 2
}

test "no label hides another in an ordinary diagram, even after one is dropped on another" {
  set_time_limit(180s)
  tab = open_subscription()
  expect tab.count(css(".label")) == 21
  expect overlapping_pairs(tab) == 0
  labels = frames_of(tab, css(".label > rect"))
  canvas = frame_of(tab, css("#canvas"))
  expect labels.all(label => canvas.holds(label))
  for trimming in frames_of(tab, css(".state :is(.tag, .start)")) {
    expect not labels.any(label => label.overlaps(trimming))
  }

  pause = label_box_of("pause from Active to Paused")
  sign_up = label_box_of("sign up from Visitor to Trial")
  (boxes, target) = (frames_of(tab, css(".state > rect")), middle_of(tab, sign_up))

  // `drag` aims off center if a label's words cover its middle, which depends on the zoom.
  way = target.minus(middle_of(tab, pause))
  pull(tab, pause, way.x, way.y)
  tab.pointer_up()
  expect middle_of(tab, pause).minus(target).length() <= 2.0
  expect overlapping_pairs(tab) == 0 and frames_of(tab, css(".state > rect")) == boxes
}

test "no tag on a box touches an arrowhead, not even that of Trial's loop" {
  set_time_limit(180s)
  tab = open_subscription()
  (tags, heads) = (frames_of(tab, css(".state .tag rect")), frames_of(tab, css(".head")))
  expect tags.size == 8 and heads.size == 21
  for tag in tags { expect not heads.any(head => head.overlaps(tag)) }

  // What's later in the drawing is on top, so a knob or the start's marker is under the heads.
  expect tab.count(css(".state ~ .head")) == 21 and tab.count(css(".head ~ .state")) == 0
}

test "events that differ only at their ends can be told apart on the drawing" {
  tab = open_tab("/")
  draw(tab, [
    ("Waiting", "payment received from customer [in full]", "receipt", "Paid"),
    ("Waiting", "payment received from customer [in part]", "receipt", "Waiting"),
  ])

  expect tab.texts(css(".label .event"))
    == ["payment received from customer [in full]", "payment received from customer [in part]"]
}

// Opens a diagram in which each text is a state's name, an event and a response.
fn open_with_texts(texts: [Text]) -> BrowserTab {
  var diagram = Diagram()
  for at, text in texts {
    _ = diagram.add_state(text, Spot { x: i32(at % 5 * 700), y: i32(at / 5 * 500) })
    diagram.connect(text, text, text, text)
  }

  tab = open_with(diagram)

  // The browser rounds a line's height to whole pixels, which is too coarse when it's zoomed out.
  zoom_in(tab, 8)
  tab
}

// Each text reads as expected and is inside its outline, and no event runs into its response.
fn expect_shown(tab: BrowserTab, expected: [Text]) {
  for (piece, part) in [(".state", ".name"), (".label", ".event"), (".label", ".response")] {
    expect tab.texts(css("{piece} {part}")) == expected
    outlines = frames_of(tab, css("{piece} > rect"))
    for at, words in frames_of(tab, css("{piece} {part}")) { expect outlines[at].holds(words) }
  }

  responses = frames_of(tab, css(".label .response"))
  for at, event in frames_of(tab, css(".label .event")) {
    expect event.bottom() <= responses[at].top() + 1.0
  }
}

test "a text of up to 80 characters is drawn in full, inside its outline, whatever it's made of" {
  set_time_limit(120s)
  var texts = List<Text>()
  for char in ["i", "n", "W", "@", "%", "Ж", "ш", "œ", "支", "💳", "e\u{301}", "👩\u{200d}💻"] {
    texts.push(char.repeat(80))
  }

  for length in [1, 3, 12, 13, 25, 26, 27, 39] {
    texts.push("{"b".repeat(length)} ".repeat(80).first_bytes(79) + "!")
  }

  for length in [1, 26, 27, 52, 53] { texts.push("O".repeat(length)) }
  expect_shown(open_with_texts(texts), texts)
}

test "a longer text is cut in the middle, so that both ends show" {
  set_time_limit(120s)
  payment = "payment {"of the sum ".repeat(9)}due [in part]"
  expect payment.size == 120
  coder = "👩\u{200d}💻"
  expect_shown(open_with_texts([payment, "a".repeat(41) + "z".repeat(40), coder.repeat(500)]), [
    "payment of the sum of the sum of the sum…sum of the sum of the sum due [in part]",
    "{"a".repeat(40)}…{"z".repeat(39)}",
    "{coder.repeat(40)}…{coder.repeat(39)}",
  ])
}

// The numbers of the steps on labels touch no arrowhead, and no words but their own.
fn expect_clear_tags(tab: BrowserTab) {
  covered = frames_of(tab, css(".head, :is(.state, .label) > text, .state .tag"))
  tags = frames_of(tab, css(".label .tag"))
  for tag in tags {
    expect not covered.any(other => other.overlaps(tag))
    expect tags.count(other => other.overlaps(tag)) == 1
  }
}

test "with Paid moved close to Shipped, no script's numbers cover the head of ship" {
  set_time_limit(180s)
  tab = open_tab("/")
  tab.click(state("Paid"))
  for _ in 0..7 { tab.press("left") }
  for _ in 0..6 { tab.press("down") }
  expect tab.texts(css("[aria-label='ship from Paid to Shipped'] .tag")) == ["3"]
  expect_clear_tags(tab)
  labels = frames_of(tab, css(".label > rect"))
  for head in frames_of(tab, css(".head")) { expect not labels.any(label => label.overlaps(head)) }

  tab.click("Long")
  if each(false, true) { tab.click("Thorough") }
  expect_clear_tags(tab)
  for number in 2..=tab.count(css(".script")) {
    open_script(tab, number)
    expect_clear_tags(tab)
    expect frames_of(tab, css(".label > rect")) == labels
  }
}

test "the numbers of a Long, Thorough script fit their tags, which cover nothing" {
  set_time_limit(180s)
  tab = open_with(with_all_ignored(diagram_of(subscription)))
  tab.click("Thorough")
  tab.click("Long")
  expect tab.texts(css(".label .tag")).any(numbers => numbers.char_count() >= 11)
  expect_clear_tags(tab)
  pills = frames_of(tab, css(".label .tag rect"))
  for at, numbers in frames_of(tab, css(".label .tag text")) { expect pills[at].holds(numbers) }
}
