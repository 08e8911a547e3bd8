// The states that respond alike, and the two that are being compared.
import widgets/toasts
import ../rules/compare { Verdict, compare }
import ../rules/findings { alike_groups }
import ../rules/machine { Reaction, StateId, follow }
import ./document

// If the states differ, `from_a` and `from_b` are how each reacts to the events that show it.
pub data Comparison {
  a: StateId,
  b: StateId,
  verdict: Verdict,
  from_a: List<Reaction>,
  from_b: List<Reaction>,
}

var chosen: (StateId, StateId)? = none

live state_ids = document.current.states.keys()
pub live groups = alike_groups(document.arrows, @state_ids)
pub live current: Comparison? = shown_pair().map(((a, b)) => comparison_of(a, b))

task forget_old_ids {
  restart on document.swaps

  @chosen = none
}

pub fn choose(a: StateId, b: StateId) { @chosen = (a, b) }

pub fn merge(group: [StateId], kept: StateId) {
  others = group.filter(state => state != kept)
  is_done = document.change((edit it) => it.merge(kept, others)) catch refusal {
    return toasts.show(refusal.message, kind: :error)
  }

  if is_done {
    toasts.show("Merged into {document.current.name_of(kept)}.", kind: :success)
  }
}

// Until a pair is chosen, it's two states that are alike, or else the first two.
fn shown_pair() -> (StateId, StateId)? {
  if @chosen is some((a, b)) and @state_ids.has(a) and @state_ids.has(b) { return (a, b) }
  states = @groups.first() else @state_ids
  (try states.get(0), try states.get(1))
}

fn comparison_of(a: StateId, b: StateId) -> Comparison {
  verdict = compare(document.arrows, a, b)
  events: List<Text> = if verdict is :different(found) { found } else { [] }
  Comparison {
    a,
    b,
    verdict,
    from_a: follow(document.arrows, a, events),
    from_b: follow(document.arrows, b, events),
  }
}
