// Generated editing sessions, which make diagrams with awkward labels and with holes in their ids.
import ./diagram { Diagram, Spot }
import ./findings { alike_groups }
import ./machine { Arrow }
import ./samples { Sketch, SmallState, sketched }

// Several are one name spelled in different ways, and the rest mean something to JSON, CSV or
// Markdown.
const awkward: List<Text> = [
  "pay now",
  " Pay\u{a0} NOW",
  "Straße",
  "STRASSE",
  "Café",
  "cafe\u{301}",
  `say "hi", twice`,
  "=1+1",
  "'=quoted",
  "-5 kr; @home",
  "007",
  "true",
  "<Enter> &amp; [x](y)",
  "*#06# _a_ ~b~ `c`",
  `C:\*\`,
  "two\nlines",
  "支払う 💳",
  "\u{200b}",
  "\u{200e}",
  "pay\u{ad} now",
]

pub type Pick = Int where 0 <= it < 20
pub type Label = picked(Pick) | typed(Text)

pub fn Label.text(self) -> Text {
  match self {
    :picked(index) => awkward[index]
    :typed(text) => text
  }
}

// States and arrows are numbered from 0.
pub type Edit =
  | retitle(Label)
  | add_state(Label, Spot)
  | rename(SmallState, Label)
  | move(SmallState, Spot)
  | set_start(SmallState)
  | ignore(SmallState, Label, Bool)
  | remove_state(SmallState)
  | merge
  | put_arrow(Pick, SmallState, Label, Label, SmallState)
  | bend(Pick, Spot?)
  | remove_arrow(Pick)
  | rename_event(Pick, Label)

// It begins with five states and some arrows, so that most edits have something to work on.
pub data Session { first_label: Pick, sketches: [Sketch; 10], edits: List<Edit> }

pub fn Session.diagram(self) -> Diagram {
  var diagram = Diagram()
  for n in 0..5 {
    _ = diagram.add_state(@numbered(n), Spot { x: i32(n), y: 0 })
  }

  for arrow in sketched(@sketches, false) {
    diagram.put_arrow(Arrow {
      id: arrow.id,
      from: arrow.from + 1,
      event: "{@numbered(6)}{arrow.event}",
      response: "{@numbered(12)}{arrow.response}",
      to: arrow.to + 1,
    })
  }

  for change in @edits {
    apply(edit diagram, change) catch _ { continue }
  }

  diagram
}

fn Session.numbered(self, n: Int) -> Text { "{awkward[(@first_label + n) % awkward.size]}{n}" }

fn apply(edit diagram: Diagram, change: Edit) {
  match change {
    :retitle(title) => diagram.retitle(title.text())
    :add_state(name, at) => _ = diagram.add_state(name.text(), at)
    :rename(n, name) => diagram.rename_state(n + 1, name.text())
    :move(n, to) => diagram.move_state(n + 1, to)
    :set_start(n) => diagram.set_start(n + 1)
    :ignore(n, event, is_ignored) => diagram.set_ignored(n + 1, event.text(), is_ignored)
    :remove_state(n) => diagram.remove_state(n + 1)
    :merge => if alike_groups(diagram.arrows, diagram.states.keys()).first() is some(group) {
      diagram.merge(group[1], [group[0]])
    }
    :put_arrow(id, from, event, response, to) => diagram.put_arrow(Arrow {
      id,
      from: from + 1,
      event: event.text(),
      response: response.text(),
      to: to + 1,
    })
    :bend(id, bend) => diagram.bend_arrow(id, bend)
    :remove_arrow(id) => diagram.remove_arrow(id)
    :rename_event(id, name) => if diagram.arrow(id) is some(arrow) {
      diagram.rename_event(arrow.event, name.text())
    }
  }
}
