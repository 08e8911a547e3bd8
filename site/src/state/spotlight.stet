// Which of the side panel's tabs is open, and what that highlights on the diagram.
import ../drawing/tags { StepNumber }
import ../rules/machine { ArrowId, Reaction, StateId, arrows_for }
import ../rules/moves { Move, along }
import ./analysis
import ./comparison
import ./document
import ./replay
import ./scripts

pub table Tab | label: Str {
  scripts     | "Scripts"
  problems    | "Problems"
  compare     | "Look-alikes"
}

pub type Tone = plain | first | second | flagged | conflict

// An arrow has the steps that take it, and a state has those that it ignores.
pub data Highlight { tone: Tone = :plain, steps: List<StepNumber> = [], is_current: Bool = false }

pub data Highlights {
  states: Map<StateId, Highlight> = Map(),
  arrows: Map<ArrowId, Highlight> = Map(),
}

pub var tab = Tab.scripts

pub live highlights: Highlights = match @tab {
  :scripts => script_highlights()
  :problems => problem_highlights()
  :compare => comparison_highlights()
}

// The step that the replay has just taken, if it's an ignored event.
pub live ignoring: Move? = if @tab == :scripts
    and replay.last_step is some(move)
    and move.arrow is none {
  move
} else {
  none
}

pub fn show_tab(chosen: Tab) { @tab = chosen }

// Conflicts are highlighted whichever tab is open.
fn conflict_highlights() -> Highlights {
  rivals = analysis.conflicts.flat_map(
    conflict => arrows_for(document.arrows, conflict.state, conflict.event)
  )
  Highlights { arrows: Map.of(rivals, arrow => (arrow.id, Highlight { tone: :conflict })) }
}

fn problem_highlights() -> Highlights {
  var found = conflict_highlights()
  for flag in analysis.flagged { found.states[flag.state] = Highlight { tone: :flagged } }
  for conflict in analysis.conflicts {
    found.states[conflict.state] = Highlight { tone: :conflict }
  }

  found
}

fn script_highlights() -> Highlights {
  var found = conflict_highlights()
  if scripts.open.is_empty() { return found }
  for at, move in scripts.open { found.add_step(move, StepNumber { number: at + 1 }, :first) }
  if replay.last_step is some(move) and move.arrow is some(id) {
    found.arrows[id].is_current = true
  }

  if replay.reached is some(state) {
    found.states[state] = Highlight { tone: :first, is_current: true }
  }

  for at, move in scripts.open {
    if move.arrow is none {
      found.states[move.from].steps.push(StepNumber { number: at + 1 })
    }
  }

  found
}

fn comparison_highlights() -> Highlights {
  var found = conflict_highlights()
  current = comparison.current else return found
  found.add_trail(current.from_a, "A", :first)
  found.add_trail(current.from_b, "B", :second)
  found.states[current.b] = Highlight { tone: :second, is_current: true }
  found.states[current.a] = Highlight { tone: :first, is_current: true }
  found
}

fn Highlights.add_trail(edit self, reactions: [Reaction], trail: Str, tone: Tone) {
  for at, reaction in reactions {
    if reaction is :follows(arrow) {
      @add_step(along(arrow), StepNumber { number: at + 1, trail }, tone)
    }
  }
}

fn Highlights.add_step(edit self, move: Move, step: StepNumber, tone: Tone) {
  if move.arrow is some(id) {
    @arrows.get_or_insert(id, Highlight { tone }).steps.push(step)
  }

  for state in [move.from, move.to] {
    if not @states.has(state) { @states[state] = Highlight { tone } }
  }
}
