// Follows a whole export on its diagram, as a tester would. It shares no code with the planner or
// the exports.
import csv
import ./diagram { Diagram }
import ./labels { name_key }
import ./samples { flood }

pub fn follow_spreadsheet(diagram: Diagram, text: Str, is_thorough: Bool = false) {
  rows = csv.rows(text, ',')
  expect rows[0] == ["Script", "Step", "In state", "Send", "Expect", "Then in", "Result"]
  var traveled = List<Sent>(), script = 0, step = 0, state = start_of(diagram)
  for row in rows[1..] {
    cells = row.map(cell => csv.unescape_formula(cell))
    if cells[1] == "1" {
      script += 1
      step = 0
      state = start_of(diagram)
    }

    step += 1
    sent = send(diagram, state, cells[3])
    (here, next) = (diagram.states[state].name, diagram.states[sent.to].name)
    expect cells == ["{script}", "{step}", here, sent.event, sent.response, next, ""]
    state = sent.to
    traveled.push(sent)
  }

  expect_coverage(diagram, traveled, is_thorough)
}

pub fn follow_checklist(diagram: Diagram, text: Str, is_thorough: Bool = false) {
  // After the title, each script has a heading, a place to start and a list of steps.
  blocks = text.split_text("\n\n").list()
  expect rendered(blocks[0].trim(), "# ") == "Test scripts for {diagram.shown_title()}"
  start_name = diagram.states[start_of(diagram)].name
  var traveled = List<Sent>(), number = 0
  for script in blocks[1..].chunks(3) {
    number += 1
    expect rendered(script[1], "") == "Start in {start_name}."
    var state = start_of(diagram)
    for index, line in script[2].lines() {
      step = rendered(line, "{index + 1}. [ ] ")

      // A label may have quotes of its own, so the event is the longest one that fits.
      event = diagram.events()
          .filter(
            known => ["Expect “", "It's ignored"].any(
              rest => step.starts_with("Send “{known}”. {rest}")
            )
          )
          .max_by(known => known.size)
        else panic("a step names an event")
      sent = send(diagram, state, event)
      next = diagram.states[sent.to].name
      remark = if sent.is_ignored { "It's ignored on purpose. " } else { "" }
      expect step == "Send “{event}”. {remark}Expect “{sent.response}”, and to be in {next}."
      state = sent.to
      traveled.push(sent)
    }

    expect rendered(script[0], "## ")
      == "Script {number}: {start_name} → {diagram.states[state].name}"
  }

  expect_coverage(diagram, traveled, is_thorough)
}

// What a reader sees of a line of Markdown, if all the markup that isn't escaped is swallowed.
fn rendered(line: Str, marker: Str) -> Text {
  expect line.starts_with(marker)
  var shown = "", is_escaped = false
  for char in line[marker.size..].chars {
    if is_escaped or not "\\`*_~[<&#".contains("{char}") { shown.push_char(char) }
    is_escaped = char == '\\' and not is_escaped
  }

  shown
}

fn start_of(diagram: Diagram) -> Int { diagram.start else panic("the diagram has a state") }

// What the diagram says of an event that's sent in a state.
data Sent { from: Int, event: Text, response: Text, to: Int, is_ignored: Bool }

fn send(diagram: Diagram, from: Int, event: Str) -> Sent {
  choices = diagram.arrows.filter(arrow => arrow.from == from and arrow.event == event)
  if choices is [only] {
    return Sent { from, event, response: only.response, to: only.to, is_ignored: false }
  }

  expect choices.is_empty() and diagram.events().has(event)
  Sent { from, event, response: "no response", to: from, is_ignored: true }
}

// Every reachable arrow is sent, and so is each ignored event if they're Thorough, but nothing
// else.
fn expect_coverage(diagram: Diagram, traveled: [Sent], is_thorough: Bool) {
  reached = flood(diagram.arrows, start_of(diagram))
  for id, state in diagram.states {
    for event in diagram.events() {
      is_due = diagram.arrows.any(arrow => arrow.from == id and arrow.event == event)
        or (is_thorough and state.ignored.any(mark => name_key(mark) == name_key(event)))
      expect traveled.any(sent => sent.from == id and sent.event == event)
        == (is_due and reached.has(id))
    }
  }
}
