// Proves what merge.stet promises. It shows that redirecting arrows changes no reply, that dropping
// some then changes none either, and that the kept state ends with the right flags.
part of diagram

import ./compare { agree_on }
import ./machine { arrows_for, react }

spec fn with_redirects(arrows: [Arrow], kept: StateId, others: [StateId]) -> [Arrow] {
  arrows.map(arrow => Arrow { ..arrow, to: survivor(arrow.to, kept, others) })
}

proof fn redirecting_keeps_verdict(
  before: [Arrow],
  after: [Arrow],
  kept: StateId,
  others: [StateId],
) {
  require after == with_redirects(before, kept, others)
  claim are_alike(after, kept, others) == are_alike(before, kept, others)

  if are_alike(before, kept, others) or are_alike(after, kept, others) {
    prove every gone in others {
      every events: List<Text> {
        agree_on(before, kept, gone, events) and agree_on(after, kept, gone, events)
      }
    } by {
      redirecting_keeps_replies(before, after, kept, others, kept, events)
      redirecting_keeps_replies(before, after, kept, others, gone, events)
    }
  }
}

proof fn merging_keeps_replies(
  before: [Arrow],
  redirected: [Arrow],
  after: [Arrow],
  kept: StateId,
  others: [StateId],
) {
  require not others.has(kept) and are_alike(before, kept, others)
  require redirected == with_redirects(before, kept, others)
  require after == redirected.filter(arrow => not others.has(arrow.from))
  claim replies_as_before(before, after, kept, others)

  prove every state: StateId {
    every events: List<Text> {
      replies(after, survivor(state, kept, others), events) == replies(before, state, events)
    }
  } by {
    dropping_keeps_replies(redirected, after, others, survivor(state, kept, others), events)
    redirecting_keeps_replies(
      before,
      redirected,
      kept,
      others,
      survivor(state, kept, others),
      events,
    )
  }
}

proof fn redirecting_keeps_replies(
  before: [Arrow],
  after: [Arrow],
  kept: StateId,
  others: [StateId],
  state: StateId,
  events: [Text],
) {
  require after == with_redirects(before, kept, others)
  require are_alike(before, kept, others) or are_alike(after, kept, others)
  claim replies(after, state, events) == replies(before, state, events)

  if events.size > 0 {
    next = react(before, state, events[0]).next(state)
    redirecting_keeps_reaction(before, kept, others, state, events[0])
    redirecting_keeps_replies(before, after, kept, others, next, events[1..])
    if others.has(next) {
      redirecting_keeps_replies(before, after, kept, others, kept, events[1..])
      prove agree_on(before, kept, next, events[1..]) or agree_on(after, kept, next, events[1..])
    }
  }
}

proof fn redirecting_keeps_reaction(
  arrows: [Arrow],
  kept: StateId,
  others: [StateId],
  state: StateId,
  event: Text,
) {
  claim arrows_for(with_redirects(arrows, kept, others), state, event)
    == with_redirects(arrows_for(arrows, state, event), kept, others)

  if arrows.size > 0 {
    redirecting_keeps_reaction(arrows[..arrows.size - 1], kept, others, state, event)
  }
}

// No arrow leads to the states whose arrows are dropped, so a tester never comes to them.
proof fn dropping_keeps_replies(
  before: [Arrow],
  after: [Arrow],
  others: [StateId],
  state: StateId,
  events: [Text],
) {
  require not others.has(state) and every arrow in before { not others.has(arrow.to) }
  require after == before.filter(arrow => not others.has(arrow.from))
  claim replies(after, state, events) == replies(before, state, events)

  if events.size > 0 {
    dropping_keeps_replies(
      before,
      after,
      others,
      react(before, state, events[0]).next(state),
      events[1..],
    )
  }
}

// The arrows that are left keep a diagram's rules: none dangles, and no id or spelling is new.
proof fn arrows_stay_sound(before: Diagram, left: [Arrow], kept: StateId, others: [StateId]) {
  require before.states.has(kept) and not others.has(kept)
  require left == arrows_left(before.arrows, kept, others)
  claim every arrow in left {
    before.states.has(arrow.from)
      and not others.has(arrow.from)
      and before.states.has(arrow.to)
      and not others.has(arrow.to)
  }

  claim every later in 0..left.size {
    every earlier in 0..later { left[earlier].id != left[later].id }
  }

  claim every arrow in left {
    any was in before.arrows { was.event == arrow.event and was.response == arrow.response }
  }
}

spec fn are_still_flagged(
  diagram: Diagram,
  states: [StateId],
  left: [Arrow],
  events: [Text],
) -> Bool {
  (every event in events {
    (any arrow in left { arrow.event == event })
      and any state in states { is_flagged(diagram, state, event) }
  })
    and every arrow in left {
      every state in states {
        not is_flagged(diagram, state, arrow.event) or events.has(arrow.event)
      }
    }
}

spec fn loses_only_marks(before: State, after: State, events: [Text]) -> Bool {
  after.name == before.name
    and after.at == before.at
    and (every mark in after.ignored { before.ignored.has(mark) })
    and every mark in before.ignored {
      after.ignored.has(mark) == every event in events { not is_same_name(event, mark) }
    }
}

proof fn reopening_keeps_flags(
  before: Diagram,
  after: Diagram,
  kept: StateId,
  others: [StateId],
  reopened: [Text],
) {
  require before.states.has(kept) and after.states.has(kept)
  require are_still_flagged(before, others, after.arrows, reopened)
  require loses_only_marks(before.states[kept], after.states[kept], reopened)
  claim keeps_group_flags(before, after, kept, others)
  claim keeps_other_marks(before, after, kept, others)

  prove every arrow in after.arrows {
    not is_flagged(before, kept, arrow.event) or not after.states[kept].ignores(arrow.event)
  }
}
