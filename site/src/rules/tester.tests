// Follows a whole export on its diagram, as a tester would. It shares no code with the planner or
// the exports.
import csv
import ./diagram { Diagram }
import ./machine { Arrow }
import ./samples { flood }

pub fn follow_spreadsheet(diagram: Diagram, text: Str) {
  rows = csv.rows(text, ',')
  expect rows[0] == ["Script", "Step", "In state", "Send", "Expect", "Then in", "Result"]
  var traveled = List<Arrow>(), script = 0, step = 0, state = start_of(diagram)
  for row in rows[1..] {
    cells = row.map(cell => csv.unescape_formula(cell))
    if cells[1] == "1" {
      script += 1
      step = 0
      state = start_of(diagram)
    }

    step += 1
    arrow = send(diagram, state, cells[3])
    (here, next) = (diagram.states[state].name, diagram.states[arrow.to].name)
    expect cells == ["{script}", "{step}", here, arrow.event, arrow.response, next, ""]
    state = arrow.to
    traveled.push(arrow)
  }

  expect_coverage(diagram, traveled)
}

pub fn follow_checklist(diagram: Diagram, text: Str) {
  // After the title, each script has a heading, a place to start and a list of steps.
  blocks = text.split_text("\n\n").list()
  expect rendered(blocks[0].trim(), "# ") == "Test scripts for {diagram.shown_title()}"
  start_name = diagram.states[start_of(diagram)].name
  var traveled = List<Arrow>(), number = 0
  for script in blocks[1..].chunks(3) {
    number += 1
    expect rendered(script[1], "") == "Start in {start_name}."
    var state = start_of(diagram)
    for index, line in script[2].lines() {
      step = rendered(line, "{index + 1}. [ ] ")

      // A label may have quotes of its own, so the event is the longest one that fits.
      event = diagram.events()
          .filter(known => step.starts_with("Send “{known}”. Expect “"))
          .max_by(known => known.size)
        else panic("a step names an event")
      arrow = send(diagram, state, event)
      next = diagram.states[arrow.to].name
      expect step == "Send “{event}”. Expect “{arrow.response}”, and to be in {next}."
      state = arrow.to
      traveled.push(arrow)
    }

    expect rendered(script[0], "## ")
      == "Script {number}: {start_name} → {diagram.states[state].name}"
  }

  expect_coverage(diagram, traveled)
}

// What a reader sees of a line of Markdown, if all the markup that isn't escaped is swallowed.
fn rendered(line: Str, marker: Str) -> Text {
  expect line.starts_with(marker)
  var shown = "", is_escaped = false
  for char in line[marker.size..].chars {
    if is_escaped or not "\\`*_~[<&#".contains("{char}") { shown.push_char(char) }
    is_escaped = char == '\\' and not is_escaped
  }

  shown
}

fn start_of(diagram: Diagram) -> Int { diagram.start else panic("the diagram has a state") }

fn send(diagram: Diagram, state: Int, event: Str) -> Arrow {
  choices = diagram.arrows.filter(arrow => arrow.from == state and arrow.event == event)
  expect choices.size == 1
  choices[0]
}

fn expect_coverage(diagram: Diagram, traveled: [Arrow]) {
  reached = flood(diagram.arrows, start_of(diagram))
  for arrow in diagram.arrows { expect traveled.has(arrow) == reached.has(arrow.from) }
}
