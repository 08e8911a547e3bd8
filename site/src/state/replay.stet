// How far the open script has been replayed.
import ../rules/machine { StateId }
import ../rules/moves { Move }
import ./document
import ./scripts

const step_time = 1.4s

pub var steps_taken = 0
pub var is_playing = false
var renames_seen = 0

pub live last_step: Move? = scripts.open.get(@steps_taken - 1)

// The state that the replay has come to.
pub live reached: StateId? = if @steps_taken == 0 { document.start } else { @last_step?.to }

task play {
  run while @is_playing

  while @steps_taken < scripts.open.size {
    @steps_taken += 1
    await sleep(step_time)
  }

  @is_playing = false
}

// The replay starts over when its script changes, unless a rename has only reworded it.
task rewind_when_rewritten {
  restart on scripts.open, document.renames

  if document.renames == @renames_seen { go_to_step(0) }
  @renames_seen = document.renames
}

pub fn go_to_step(count: Int) {
  @is_playing = false
  @steps_taken = count
}

pub fn play_or_pause() {
  if not @is_playing and @steps_taken == scripts.open.size { @steps_taken = 0 }
  @is_playing = not @is_playing
}
