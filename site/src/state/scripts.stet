// The diagram's test scripts, and how far the open one has been replayed.
import json { Json }
import storage
import ../rules/machine { StateId }
import ../rules/moves { Walk, along }
import ../rules/planner { Plan, plan }
import ./document

const step_time = 1.4s

pub table Length | label: Str | max_steps: Size {
  short          | "Short"    | 3
  medium         | "Medium"   | 8
  long           | "Long"     | 200
}

Length is Json

live saved_length = storage.slot("script_length", Length.medium)
pub live length: Length = @saved_length.value

pub live planned: Plan = if document.start is some(start) {
  plan(document.arrows, start, @length.max_steps)
} else {
  :scripts([])
}

pub live all: List<Walk> = if @planned is :scripts(scripts) {
  scripts.map(script => script.map(along))
} else {
  []
}

pub live covered_count = Set.of(@all.flat_map(script => script.filter_map(move => move.arrow))).size

var chosen_index: Int? = 0

// If an edit leaves too few scripts for the chosen one, the first is opened.
pub live open_index: Int? = @chosen_index.map(index => if index < @all.size { index } else { 0 })
pub live open: Walk = if @open_index is some(index) { @all.get(index) else [] } else { [] }

pub var steps_taken = 0
pub var is_playing = false

// The state that the replay has come to.
pub live reached: StateId? = if @steps_taken == 0 {
  document.start
} else {
  @open.get(@steps_taken - 1)?.to
}

task play {
  run while @is_playing

  while @steps_taken < @open.size {
    @steps_taken += 1
    await sleep(step_time)
  }

  @is_playing = false
}

task rewind_when_rewritten {
  restart on @open

  go_to_step(0)
}

pub fn set_length(chosen: Length) {
  @saved_length.set(chosen)
  @chosen_index = 0
}

pub fn toggle(index: Int) {
  @chosen_index = if @open_index == index { none } else { index }
}

pub fn go_to_step(count: Int) {
  @is_playing = false
  @steps_taken = count
}

pub fn play_or_pause() {
  if not @is_playing and @steps_taken == @open.size { @steps_taken = 0 }
  @is_playing = not @is_playing
}
