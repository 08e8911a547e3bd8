import test_tabs { BrowserTab, css, open_tab }
import ../drawing/geometry { Point }
import ../rules/diagram { Diagram, Spot }
import ../rules/diagram_file
import ../rules/samples { diagram_of, subscription, with_all_ignored }
import ./steps { draw, load, state }

with test_tabs

fn open_subscription() -> BrowserTab {
  tab = open_tab("/")
  draw(tab, subscription)
  tab
}

// Where the browser has drawn each element that matches.
fn frames_of(tab: BrowserTab, selector: Str) -> List<Frame> {
  tab.bounding_boxes(css(selector)).map(box => Frame {
    center: Point { x: box.x + box.width / 2.0, y: box.y + box.height / 2.0 },
    width: box.width,
    height: box.height,
  })
}

fn overlapping_pairs(tab: BrowserTab) -> Int {
  frames = frames_of(tab, ":is(.state, .label) > rect")
  frames.sum(frame => frames.count(other => other.overlaps(frame)) - 1) / 2
}

test "no label hides another in an ordinary diagram, even after one is dropped on another" {
  set_time_limit(180s)
  tab = open_subscription()
  expect tab.count(css(".label")) == 21
  expect overlapping_pairs(tab) == 0
  labels = frames_of(tab, ".label > rect")
  canvas = frames_of(tab, "#canvas")[0]
  expect labels.all(label => canvas.holds(label))
  for trimming in frames_of(tab, ".state :is(.tag, .start)") {
    expect not labels.any(label => label.overlaps(trimming))
  }

  pause = "[aria-label='pause from Active to Paused'] > rect"
  sign_up = "[aria-label='sign up from Visitor to Trial'] > rect"
  (boxes, target) = (frames_of(tab, ".state > rect"), frames_of(tab, sign_up)[0])

  // `drag` aims off center if a label's words cover its middle, which depends on the zoom.
  corner = Point { x: canvas.left(), y: canvas.top() }
  (from, to) = (frames_of(tab, pause)[0].center.minus(corner), target.center.minus(corner))
  tab.point_at(css("#canvas"), from.x, from.y)
  tab.pointer_down()
  tab.point_at(css("#canvas"), to.x, to.y)
  tab.pointer_up()
  expect frames_of(tab, pause)[0].center.minus(target.center).length() <= 2.0
  expect overlapping_pairs(tab) == 0 and frames_of(tab, ".state > rect") == boxes
}

test "no tag on a box touches an arrowhead, not even that of Trial's loop" {
  set_time_limit(180s)
  tab = open_subscription()
  (tags, heads) = (frames_of(tab, ".state .tag rect"), frames_of(tab, ".head"))
  expect tags.size == 8 and heads.size == 21
  for tag in tags { expect not heads.any(head => head.overlaps(tag)) }

  // What's later in the drawing is on top, so a knob or the start's marker is under the heads.
  expect tab.count(css(".state ~ .head")) == 21 and tab.count(css(".head ~ .state")) == 0
}

test "events that differ only at their ends can be told apart on the drawing" {
  tab = open_tab("/")
  draw(tab, [
    ("Waiting", "payment received from customer [in full]", "receipt", "Paid"),
    ("Waiting", "payment received from customer [in part]", "receipt", "Waiting"),
  ])

  expect tab.texts(css(".label .event"))
    == ["payment received from customer [in full]", "payment received from customer [in part]"]
}

// Opens a diagram in which each text is a state's name, an event and a response.
fn open_with_texts(texts: [Text]) -> BrowserTab {
  var diagram = Diagram()
  for at, text in texts {
    _ = diagram.add_state(text, Spot { x: i32(at % 5 * 700), y: i32(at / 5 * 500) })
    diagram.connect(text, text, text, text)
  }

  tab = open_tab("/")
  tab.add_file("texts.json", "application/json", diagram_file.write(diagram).bytes)
  tab.type(css("input[type=file]"), "texts.json")

  // The browser rounds a line's height to whole pixels, which is too coarse when it's zoomed out.
  for _ in 0..8 { tab.click("Zoom in") }
  tab
}

// Each text reads as expected and is inside its outline, and no event runs into its response.
fn expect_shown(tab: BrowserTab, expected: [Text]) {
  for (piece, part) in [(".state", ".name"), (".label", ".event"), (".label", ".response")] {
    expect tab.texts(css("{piece} {part}")) == expected
    outlines = frames_of(tab, "{piece} > rect")
    for at, words in frames_of(tab, "{piece} {part}") { expect outlines[at].holds(words) }
  }

  responses = frames_of(tab, ".label .response")
  for at, event in frames_of(tab, ".label .event") {
    expect event.bottom() <= responses[at].top() + 1.0
  }
}

test "a text of up to 80 characters is drawn in full, inside its outline, whatever it's made of" {
  set_time_limit(120s)
  var texts = List<Text>()
  for char in ["i", "n", "W", "@", "%", "Ж", "ш", "œ", "支", "💳", "e\u{301}", "👩\u{200d}💻"] {
    texts.push(char.repeat(80))
  }

  for length in [1, 3, 12, 13, 25, 26, 27, 39] {
    texts.push("{"b".repeat(length)} ".repeat(80).first_bytes(79) + "!")
  }

  for length in [1, 26, 27, 52, 53] { texts.push("O".repeat(length)) }
  expect_shown(open_with_texts(texts), texts)
}

test "a longer text is cut in the middle, so that both ends show" {
  set_time_limit(120s)
  payment = "payment {"of the sum ".repeat(9)}due [in part]"
  expect payment.size == 120
  coder = "👩\u{200d}💻"
  expect_shown(open_with_texts([payment, "a".repeat(41) + "z".repeat(40), coder.repeat(500)]), [
    "payment of the sum of the sum of the sum…sum of the sum of the sum due [in part]",
    "{"a".repeat(40)}…{"z".repeat(39)}",
    "{coder.repeat(40)}…{coder.repeat(39)}",
  ])
}

// The numbers of the steps on labels touch no arrowhead, and no words but their own.
fn expect_clear_tags(tab: BrowserTab) {
  covered = frames_of(tab, ".head, :is(.state, .label) > text, .state .tag")
  tags = frames_of(tab, ".label .tag")
  for tag in tags {
    expect not covered.any(other => other.overlaps(tag))
    expect tags.count(other => other.overlaps(tag)) == 1
  }
}

test "with Paid moved close to Shipped, no script's numbers cover the head of ship" {
  set_time_limit(180s)
  tab = open_tab("/")
  tab.click(state("Paid"))
  for _ in 0..7 { tab.press("left") }
  for _ in 0..6 { tab.press("down") }
  expect tab.texts(css("[aria-label='ship from Paid to Shipped'] .tag")) == ["3"]
  expect_clear_tags(tab)
  labels = frames_of(tab, ".label > rect")
  for head in frames_of(tab, ".head") { expect not labels.any(label => label.overlaps(head)) }

  tab.click("Long")
  if each(false, true) { tab.click("Thorough") }
  expect_clear_tags(tab)
  for number in 2..=tab.count(css(".script")) {
    tab.click(css(".script:nth-child({number}) .heading"))
    expect_clear_tags(tab)
    expect frames_of(tab, ".label > rect") == labels
  }
}

test "the numbers of a Long, Thorough script fit their tags, which cover nothing" {
  set_time_limit(180s)
  tab = open_tab("/")
  load(tab, with_all_ignored(diagram_of(subscription)))
  tab.click("Thorough")
  tab.click("Long")
  expect tab.texts(css(".label .tag")).any(numbers => numbers.char_count() >= 11)
  expect_clear_tags(tab)
  pills = frames_of(tab, ".label .tag rect")
  for at, numbers in frames_of(tab, ".label .tag text") { expect pills[at].holds(numbers) }
}
