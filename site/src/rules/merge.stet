// Folds one state into another, and proves that this changes nothing if the two respond alike.
import ./compare { agree_on, respond_alike }
import ./machine { Arrow, StateId, arrows_for, react, replies }

// The state that does the job of `state` once `gone` has been folded into `kept`.
pub fn survivor(state: StateId, kept: StateId, gone: StateId) -> StateId {
  if state == gone { kept } else { state }
}

// The arrows out of `gone` are dropped, and those into it lead to `kept` instead.
pub fn merged(arrows: [Arrow], kept: StateId, gone: StateId) -> List<Arrow> {
  arrows.filter(arrow => arrow.from != gone).map(arrow => redirected(arrow, kept, gone))
}

fn redirected(arrow: Arrow, kept: StateId, gone: StateId) -> Arrow {
  Arrow { ..arrow, to: survivor(arrow.to, kept, gone) }
}

pub proof fn keeps_replies(
  arrows: [Arrow],
  after: [Arrow],
  kept: StateId,
  gone: StateId,
  state: StateId,
  events: [Text],
) {
  require kept != gone and respond_alike(arrows, kept, gone) and after == merged(arrows, kept, gone)
  claim replies(after, survivor(state, kept, gone), events) == replies(arrows, state, events)

  if events.size > 0 {
    here = survivor(state, kept, gone)
    prove agree_on(arrows, kept, gone, events)
    keeps_arrows(arrows, kept, gone, here, events[0])
    keeps_replies(arrows, after, kept, gone, react(arrows, here, events[0]).next(here), events[1..])
  }
}

proof fn keeps_arrows(arrows: [Arrow], kept: StateId, gone: StateId, state: StateId, event: Text) {
  require state != gone
  claim arrows_for(merged(arrows, kept, gone), state, event)
    == arrows_for(arrows, state, event).map(arrow => redirected(arrow, kept, gone))

  if arrows.size > 0 {
    keeps_arrows(arrows[..arrows.size - 1], kept, gone, state, event)
  }
}
