// The diagram's test scripts, and which of them is open.
import json { Json }
import storage
import ../rules/misses { Miss, misses }
import ../rules/moves { Script, along }
import ../rules/planner { plan }
import ../rules/routes { Route }
import ../rules/thorough { Suite, ThoroughPlan, plan_thorough }
import ./analysis
import ./comparison
import ./document

pub table Length | label: Str | max_steps: Size {
  short          | "Short"    | 3
  medium         | "Medium"   | 8
  long           | "Long"     | 200
}

Length is Json

live saved_length = storage.slot("script_length", Length.medium)
pub live length: Length = @saved_length.value

live saved_switch = storage.slot("thorough", false)
pub live is_thorough: Bool = @saved_switch.value

// What there is to show. `blocked` has the route to a conflict that's holding up the scripts.
pub type Outcome = ordinary(List<Script>) | thorough(Suite) | blocked(Route)

// The two plans are separate values, so each is worked out only when what it reads has changed.
live ordinary: Outcome = if document.start is some(start) {
  match plan(document.arrows, start, @length.max_steps) {
    :scripts(routes) => :ordinary(routes.map(route => route.map(along)))
    :blocked(route) => :blocked(route)
  }
} else {
  :ordinary([])
}

live thorough: ThoroughPlan? = if @is_thorough and document.start is some(start) {
  plan_thorough(document.arrows, analysis.ignored, start, @length.max_steps)
} else {
  none
}

// This is the one place that chooses between them.
pub live outcome: Outcome = match @thorough {
  some(:ready(suite)) => :thorough(suite)
  some(:blocked(route)) => :blocked(route)
  some(:too_large) | none => @ordinary
}

pub live is_too_large = @thorough is some(:too_large)

pub live all: List<Script> = match @outcome {
  :ordinary(scripts) => scripts
  :thorough(suite) => suite.scripts
  :blocked(_) => []
}

live sent = Set.of(@all.flatten()).keys()
pub live covered_count = @sent.count(move => move.arrow is not none)
pub live ignored_count = @sent.count(move => move.arrow is none)

pub live missed: List<Miss> = if @outcome is :thorough(suite) {
  misses(suite.missed.keys(), comparison.groups)
} else {
  []
}

var chosen_index: Int? = 0

// If an edit leaves too few scripts for the chosen one, the first is opened.
pub live open_index: Int? = @chosen_index.map(index => if index < @all.size { index } else { 0 })
pub live open: Script = if @open_index is some(index) { @all.get(index) else [] } else { [] }

pub fn set_length(chosen: Length) {
  @saved_length.set(chosen)
  @chosen_index = 0
}

pub fn set_thorough(is_on: Bool) {
  @saved_switch.set(is_on)
  @chosen_index = 0
}

pub fn toggle(index: Int) {
  @chosen_index = if @open_index == index { none } else { index }
}
