// Scripts in the words that a tester reads.
import csv
import fields
import ./diagram { Diagram }
import ./moves { Move, Script }

pub data Step {
  number: Int,
  state: Text,
  event: Text,
  response: Text,
  next: Text,
  is_ignored: Bool,
}

pub Step is fields.Fields

pub fn steps_of(diagram: Diagram, script: [Move]) -> List<Step> {
  claim result.size == script.size
  claim every at, step in result {
    step.number == at + 1
      and step.event == script[at].event
      and step.response == script[at].response
      and step.is_ignored == (script[at].arrow is none)
  }

  // A step names the state that it's sent in, and the one that it leads to.
  claim every at, step in result {
    if diagram.states.has(script[at].from) and diagram.states.has(script[at].to) {
      step.state == diagram.states[script[at].from].name
        and step.next == diagram.states[script[at].to].name
    }
  }

  var steps = List<Step>()
  for at, move in script {
    steps.push(Step {
      number: at + 1,
      state: diagram.name_of(move.from),
      event: move.event,
      response: move.response,
      next: diagram.name_of(move.to),
      is_ignored: move.arrow is none,
    })
  }

  steps
}

// The names of the states that a script begins and ends in.
pub fn ends_of(diagram: Diagram, script: [Move]) -> (Text, Text)? {
  first = try script.first()
  (diagram.name_of(first.from), diagram.name_of(script[script.size - 1].to))
}

fn title_of(diagram: Diagram, script: [Move]) -> Text {
  (from, to) = ends_of(diagram, script) else return ""
  "{from} → {to}"
}

// A Markdown checklist, to paste into a ticket.
pub fn checklist(diagram: Diagram, scripts: [Script]) -> Text {
  var text = "# Test scripts for {escaped(diagram.shown_title())}\n"
  for index, script in scripts {
    text.add("\n## Script {index + 1}: {escaped(title_of(diagram, script))}\n\n")
    for step in steps_of(diagram, script) {
      if step.number == 1 { text.add("Start in {escaped(step.state)}.\n\n") }
      text.add("{step.number}. [ ] Send “{escaped(step.event)}”. ")
      if step.is_ignored { text.add("It's ignored on purpose. ") }
      text.add("Expect “{escaped(step.response)}”, and to be in {escaped(step.next)}.\n")
    }
  }

  text
}

// CSV with a row for each step, and an empty column for the tester's results.
pub fn spreadsheet(diagram: Diagram, scripts: [Script]) -> Text {
  var writer = csv.Writer.for_people(',', [:general, :general, :words, :words, :words, :words])
  writer.write_row(["Script", "Step", "In state", "Send", "Expect", "Then in", "Result"])
  for index, script in scripts {
    for step in steps_of(diagram, script) {
      writer.write_row([
        "{index + 1}",
        "{step.number}",
        step.state,
        step.event,
        step.response,
        step.next,
        "",
      ])
    }
  }

  writer.take_text()
}

// Keeps Markdown from reading a label such as "<Enter>" or "*#06#" as markup.
fn escaped(text: Str) -> Text {
  var plain = ""
  for char in text.chars {
    if char is '\\' | '`' | '*' | '_' | '[' | '<' | '&' | '#' | '~' { plain.push('\\') }
    plain.push_char(char)
  }

  plain
}
