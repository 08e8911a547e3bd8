// Merges a group of states that respond alike. The spec functions at the end say what a merge
// promises, and merge_proof.stet proves it.
part of diagram

import ./compare { compare, respond_alike }
import ./findings { flagged_events, is_flagged }
import ./machine { replies }

// The arrows out of `others` go with them, and those into them are redirected to `kept`.
pub fn Diagram.merge(edit self, kept: StateId, others: [StateId]) {
  claim succeeds == (is_group(old self, kept, others) and are_alike(old @arrows, kept, others))
  claim if fails { identical(self, old self) }
  claim if succeeds { loses_only_others(old self, self, kept, others) }
  claim if succeeds { only_redirects(old self, self, kept, others) }
  claim if succeeds { goes_unnoticed(old self, self, kept, others) }
  claim if succeeds { keeps_group_flags(old self, self, kept, others) }
  claim if succeeds { keeps_other_marks(old self, self, kept, others) }

  @check_group(kept, others)
  arrows = merged(@arrows, kept, others) else fail Refusal.not_alike
  reopened = @still_flagged(others, arrows)
  spec before = self
  proof arrows_stay_sound(self, arrows, kept, others)

  @states[kept].reopen(reopened)
  remove_all(edit @states, others)
  unbend_into(edit @bends, @arrows, others)
  @arrows = arrows
  if @start is some(start) and others.has(start) { @start = kept }
  proof reopening_keeps_flags(before, self, kept, others, reopened)
}

fn Diagram.check_group(self, kept: StateId, others: [StateId]) {
  claim succeeds == is_group(self, kept, others)

  if not @states.has(kept) { fail Refusal.missing_state }
  for at, gone in others {
    if not @states.has(gone) or others[..at].has(gone) { fail Refusal.missing_state }
    if gone == kept { fail Refusal.not_alike }
  }
}

// The arrows that are left, or none if the states aren't all alike.
fn merged(arrows: [Arrow], kept: StateId, others: [StateId]) -> List<Arrow>? {
  proved require not others.has(kept)
  claim (result is not none) == are_alike(arrows, kept, others)
  claim if result is some(left) {
    left == arrows_left(arrows, kept, others) and replies_as_before(arrows, left, kept, others)
  }

  // Redirecting before comparing gives the same verdict, and is much quicker for a large group.
  redirected =
    arrows.map(arrow => if others.has(arrow.to) { Arrow { ..arrow, to: kept } } else { arrow })
  proof redirecting_keeps_verdict(arrows, redirected, kept, others)
  for gone in others {
    if compare(redirected, kept, gone) is not :alike { return none }
  }

  left = redirected.filter(arrow => not others.has(arrow.from))
  proof merging_keeps_replies(arrows, redirected, left, kept, others)
  left
}

// The events that these states have flagged, and that are on one of the arrows that are `left`. An
// event that loses its last arrow has no flag to hide, so a mark for it can stay.
fn Diagram.still_flagged(self, states: [StateId], left: [Arrow]) -> List<Text> {
  claim are_still_flagged(self, states, left, result)

  flagged = flagged_events(self, states)
  @events().filter(event => flagged.has(event) and left.any(arrow => arrow.event == event))
}

fn remove_all(edit states: Map<StateId, State>, ids: [StateId]) {
  claim states.keys() == (old states).keys().filter(id => not ids.has(id))
  claim every id: StateId {
    states.get(id) == if ids.has(id) { none } else { (old states).get(id) }
  }

  states.retain((id, _) => not ids.has(id))
}

// A bend is measured from its arrow's states, so it means nothing once one of them has changed.
fn unbend_into(edit bends: Map<ArrowId, Spot>, arrows: [Arrow], states: [StateId]) {
  claim every id: ArrowId {
    bends.get(id)
      == if any arrow in arrows { arrow.id == id and states.has(arrow.to) } {
        none
      } else {
        (old bends).get(id)
      }
  }

  for arrow in arrows {
    if states.has(arrow.to) { _ = bends.swap_remove(arrow.id) }
  }
}

// With their marks gone, these events are flagged again.
fn State.reopen(edit self, events: [Text]) {
  claim loses_only_marks(old self, self, events)

  for event in events { @stop_ignoring(event) }
}

// The states are all in the diagram, and each is named once.
pub spec fn is_group(diagram: Diagram, kept: StateId, others: [StateId]) -> Bool {
  diagram.states.has(kept) and every at, gone in others {
    diagram.states.has(gone) and gone != kept and not others[..at].has(gone)
  }
}

pub spec fn are_alike(arrows: [Arrow], kept: StateId, others: [StateId]) -> Bool {
  every gone in others { respond_alike(arrows, kept, gone) }
}

// The state that does the job of `state` after the merge.
pub spec fn survivor(state: StateId, kept: StateId, others: [StateId]) -> StateId {
  if others.has(state) { kept } else { state }
}

// The remaining states keep their order, their names and their places, and only the kept one's
// ignore marks can change. The title stays too.
pub spec fn loses_only_others(
  before: Diagram,
  after: Diagram,
  kept: StateId,
  others: [StateId],
) -> Bool {
  after.states.keys() == before.states.keys().filter(id => not others.has(id))
    and (every id: StateId {
      id == kept
        or after.states.get(id) == if others.has(id) { none } else { before.states.get(id) }
    })
    and before.states.get(kept) is some(was)
    and after.states.get(kept) is some(now)
    and now.name == was.name
    and now.at == was.at
    and after.title == before.title
}

// No arrow is added, and the remaining states' arrows keep their order. One that's redirected is
// unbent, and the other labels stay where they were put.
pub spec fn only_redirects(
  before: Diagram,
  after: Diagram,
  kept: StateId,
  others: [StateId],
) -> Bool {
  after.arrows == arrows_left(before.arrows, kept, others) and every arrow in before.arrows {
    after.bends.get(arrow.id)
      == if others.has(arrow.to) { none } else { before.bends.get(arrow.id) }
  }
}

pub spec fn arrows_left(arrows: [Arrow], kept: StateId, others: [StateId]) -> [Arrow] {
  arrows
    .map(arrow => Arrow { ..arrow, to: survivor(arrow.to, kept, others) })
    .filter(arrow => not others.has(arrow.from))
}

// No tester could notice a merge, whatever state they began in and whatever events they sent.
pub spec fn goes_unnoticed(
  before: Diagram,
  after: Diagram,
  kept: StateId,
  others: [StateId],
) -> Bool {
  replies_as_before(before.arrows, after.arrows, kept, others)
    and if before.start is some(start) { after.start == survivor(start, kept, others) }
}

pub spec fn replies_as_before(
  before: [Arrow],
  after: [Arrow],
  kept: StateId,
  others: [StateId],
) -> Bool {
  every state: StateId {
    every events: List<Text> {
      replies(after, survivor(state, kept, others), events) == replies(before, state, events)
    }
  }
}

// A question that was open in any of the states is still open, unless it no longer arises.
pub spec fn keeps_group_flags(
  before: Diagram,
  after: Diagram,
  kept: StateId,
  others: [StateId],
) -> Bool {
  every arrow in after.arrows {
    every state in others + [kept] {
      not is_flagged(before, state, arrow.event)
        or is_flagged(after, kept, arrow.event)
        or any own in after.arrows { own.from == kept and own.event == arrow.event }
    }
  }
}

// The kept state gains no ignore mark, and loses only those that would hide such a flag.
pub spec fn keeps_other_marks(
  before: Diagram,
  after: Diagram,
  kept: StateId,
  others: [StateId],
) -> Bool {
  (every mark in after.states[kept].ignored { before.states[kept].ignored.has(mark) })
    and every mark in before.states[kept].ignored {
      after.states[kept].ignored.has(mark) or any arrow in after.arrows {
        is_same_name(arrow.event, mark)
          and any gone in others { is_flagged(before, gone, arrow.event) }
      }
    }
}
