// Scripts in the words that a tester reads.
import fields
import ./diagram { Diagram }
import ./machine { Arrow }

pub data Step { number: Int, state: Text, event: Text, response: Text, next: Text }
pub Step is fields.Fields

pub fn steps_of(diagram: Diagram, script: [Arrow]) -> List<Step> {
  claim result.size == script.size
  claim every at, step in result {
    step.number == at + 1
      and step.event == script[at].event
      and step.response == script[at].response
  }

  var steps = List<Step>()
  for at, arrow in script {
    (state, next) = (diagram.name_of(arrow.from), diagram.name_of(arrow.to))
    steps.push(Step { number: at + 1, state, event: arrow.event, response: arrow.response, next })
  }

  steps
}

pub fn title_of(diagram: Diagram, script: [Arrow]) -> Text {
  first = script.first() else return ""
  "{diagram.name_of(first.from)} → {diagram.name_of(script[script.size - 1].to)}"
}
