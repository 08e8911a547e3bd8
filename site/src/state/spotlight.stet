// Which of the side panel's tabs is open, and what that highlights on the diagram.
import ../drawing/tags { StepNumber }
import ../rules/machine { ArrowId, Reaction, StateId, arrows_for }
import ../rules/moves { Move, along }
import ./analysis
import ./comparison
import ./document
import ./replay
import ./scripts

pub table Tab | label: Str {
  scripts     | "Scripts"
  problems    | "Problems"
  compare     | "Look-alikes"
}

pub type Tone = plain | first | second | flagged | conflict

// An arrow has the steps that take it, and a state has those that it ignores.
pub data Mark { tone: Tone = :plain, steps: List<StepNumber> = [], is_current: Bool = false }

pub data Marks { states: Map<StateId, Mark> = Map(), arrows: Map<ArrowId, Mark> = Map() }

pub var tab = Tab.scripts

pub live marks: Marks = match @tab {
  :scripts => script_marks()
  :problems => problem_marks()
  :compare => comparison_marks()
}

// The step that the replay has just taken, if it's an ignored event.
pub live ignoring: Move? = if @tab == :scripts
    and replay.last_step is some(move)
    and move.arrow is none {
  move
} else {
  none
}

pub fn show_tab(chosen: Tab) { @tab = chosen }

// Conflicts are marked whichever tab is open.
fn conflict_marks() -> Marks {
  rivals = analysis.conflicts.flat_map(
    conflict => arrows_for(document.arrows, conflict.state, conflict.event)
  )
  Marks { arrows: Map.of(rivals, arrow => (arrow.id, Mark { tone: :conflict })) }
}

fn problem_marks() -> Marks {
  var found = conflict_marks()
  for flag in analysis.flagged { found.states[flag.state] = Mark { tone: :flagged } }
  for conflict in analysis.conflicts { found.states[conflict.state] = Mark { tone: :conflict } }
  found
}

fn script_marks() -> Marks {
  var found = conflict_marks()
  if scripts.open.is_empty() { return found }
  for at, move in scripts.open { found.add_step(move, StepNumber { number: at + 1 }, :first) }
  if replay.last_step is some(move) and move.arrow is some(id) {
    found.arrows[id].is_current = true
  }

  if replay.reached is some(state) {
    found.states[state] = Mark { tone: :first, is_current: true }
  }

  for at, move in scripts.open {
    if move.arrow is none {
      found.states[move.from].steps.push(StepNumber { number: at + 1 })
    }
  }

  found
}

fn comparison_marks() -> Marks {
  var found = conflict_marks()
  current = comparison.current else return found
  found.add_trail(current.from_a, "A", :first)
  found.add_trail(current.from_b, "B", :second)
  found.states[current.b] = Mark { tone: :second, is_current: true }
  found.states[current.a] = Mark { tone: :first, is_current: true }
  found
}

fn Marks.add_trail(edit self, reactions: [Reaction], trail: Str, tone: Tone) {
  for at, reaction in reactions {
    if reaction is :follows(arrow) {
      @add_step(along(arrow), StepNumber { number: at + 1, trail }, tone)
    }
  }
}

fn Marks.add_step(edit self, move: Move, step: StepNumber, tone: Tone) {
  if move.arrow is some(id) { @arrows.get_or_insert(id, Mark { tone }).steps.push(step) }
  for state in [move.from, move.to] {
    if not @states.has(state) { @states[state] = Mark { tone } }
  }
}
