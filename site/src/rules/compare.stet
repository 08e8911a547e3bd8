// Decides whether two states respond alike, or finds the events that tell them apart.
import ./labels { is_silent }
import ./machine { Arrow, Reply, StateId, one_more, react, replies, state_after }

pub type Verdict =
  | alike
  | different(List<Text>)  // These events tell them apart.
  | unclear  // Nothing tells them apart for certain, but a conflict hides some of what they do.

// Whatever events are sent, however many, both states reply the same, and never by a conflict.
pub spec fn respond_alike(arrows: [Arrow], a: StateId, b: StateId) -> Bool {
  opaque

  every events: List<Text> { agree_on(arrows, a, b, events) }
}

pub spec fn agree_on(arrows: [Arrow], a: StateId, b: StateId, events: [Text]) -> Bool {
  replies(arrows, a, events) == replies(arrows, b, events) and is_certain(arrows, a, events)
}

pub spec fn tells_apart(arrows: [Arrow], a: StateId, b: StateId, events: [Text]) -> Bool {
  replies(arrows, a, events) != replies(arrows, b, events)
    and is_certain(arrows, a, events)
    and is_certain(arrows, b, events)
}

pub spec fn is_certain(arrows: [Arrow], state: StateId, events: [Text]) -> Bool {
  not replies(arrows, state, events).has(Reply.conflict)
}

// The words that a tester sees at the last of `events`, if any. It goes by the arrows and not by
// `reply`, so that a slip there can't pass for a difference.
pub spec fn last_seen(arrows: [Arrow], state: StateId, events: [Text]) -> Text? {
  if events.size == 0 { return none }
  last = events.size - 1
  match react(arrows, state_after(arrows, state, events[..last]), events[last]) {
    :follows(arrow) if not is_silent(arrow.response) => some(arrow.response)
    else => none
  }
}

// Where two copies of the machine are, after both have been sent the same events.
type Pair = (StateId, StateId)

// The search is breadth first, so the events that it finds are as few as can be.
pub fn compare(arrows: [Arrow], a: StateId, b: StateId) -> Verdict {
  claim if result is :different(events) { tells_apart(arrows, a, b, events) }
  claim if result is :different(events) {
    last_seen(arrows, a, events) != last_seen(arrows, b, events)
  }

  claim (result is :alike) == respond_alike(arrows, a, b)
  claim if result is :unclear { has_conflict(arrows) }

  // `pairs` is the search's queue, and `sent` has the events that lead to each pair in it. The
  // pairs that are done agree on every event, and lead only to pairs that are in the queue.
  var sent = Map<Pair, List<Text>>()
  sent[(a, b)] = []
  var pairs: List<Pair> = [(a, b)], done = 0, met_conflict = false
  while done < pairs.size {
    invariant sent.has((a, b)) and (not met_conflict or has_conflict(arrows))
    invariant not met_conflict or not respond_alike(arrows, a, b)
    invariant every _, earlier in sent { earlier.size < sent.size }
    invariant every known in pairs { sent.has(known) }
    invariant every known, events in sent {
      pairs.has(known) and leads_to(arrows, a, b, events, known)
    }

    invariant met_conflict or every known in pairs[..done] {
      every event: Text { is_settled(arrows, known, event, sent) }
    }

    (left, right) = pairs[done]
    events = events_out_of(arrows, left, right)
    for at, event in events {
      invariant sent.has((a, b)) and (not met_conflict or has_conflict(arrows))
      invariant not met_conflict or not respond_alike(arrows, a, b)
      invariant every _, earlier in sent { earlier.size < sent.size }
      invariant every known in pairs { sent.has(known) }
      invariant done < pairs.size and pairs[done] == (left, right)
      invariant every known, earlier in sent {
        pairs.has(known) and leads_to(arrows, a, b, earlier, known)
      }

      invariant met_conflict or every known in pairs[..done] {
        every other: Text { is_settled(arrows, known, other, sent) }
      }

      invariant met_conflict
        or every other in events[..at] { is_settled(arrows, (left, right), other, sent) }

      spec lead_up = sent.get((left, right)) else []
      prove sent.has((left, right))
      prove leads_to(arrows, a, b, lead_up, (left, right))
      (on_left, on_right) = (react(arrows, left, event), react(arrows, right, event))
      if on_left is :conflict or on_right is :conflict {
        proof conflict_is_not_alike(arrows, a, b, lead_up, (left, right), event)
        met_conflict = true
        continue
      }

      proof one_more(arrows, a, lead_up, event)
      proof one_more(arrows, b, lead_up, event)
      if not on_left.replies_like(on_right) { return :different(sent[(left, right)] + [event]) }
      next = (on_left.next(left), on_right.next(right))
      if sent.has(next) { continue }
      prove leads_to(arrows, a, b, lead_up + [event], next)
      sent[next] = sent[(left, right)] + [event]
      pairs.push(next)
    }

    done += 1
  }

  if met_conflict { return :unclear }
  prove every events: List<Text> { agree_on(arrows, a, b, events) } by {
    always_agree(arrows, a, b, events, sent)
  }

  :alike
}

// Any other event goes unhandled in both states, so it can't tell them apart.
fn events_out_of(arrows: [Arrow], left: StateId, right: StateId) -> List<Text> {
  claim every arrow in arrows {
    if arrow.from == left or arrow.from == right { result.has(arrow.event) }
  }

  var events = List<Text>()
  for arrow in arrows {
    if arrow.from != left and arrow.from != right { continue }
    if not events.has(arrow.event) { events.push(arrow.event) }
  }

  events
}

pub spec fn has_conflict(arrows: [Arrow]) -> Bool {
  any arrow in arrows { react(arrows, arrow.from, arrow.event) is :conflict }
}

spec fn leads_to(arrows: [Arrow], a: StateId, b: StateId, events: [Text], pair: Pair) -> Bool {
  agree_on(arrows, a, b, events)
    and state_after(arrows, a, events) == pair.0
    and state_after(arrows, b, events) == pair.1
}

// The pair agrees on this event, and either stays put or goes on to a pair that has been found.
spec fn is_settled(arrows: [Arrow], pair: Pair, event: Str, found: Map<Pair, List<Text>>) -> Bool {
  (on_left, on_right) = (react(arrows, pair.0, event), react(arrows, pair.1, event))
  next = (on_left.next(pair.0), on_right.next(pair.1))
  on_left.reply() == on_right.reply()
    and on_left is not :conflict
    and (next == pair or found.has(next))
}

// The limit on size leaves room in a list for one more event.
proof fn conflict_is_not_alike(
  arrows: [Arrow],
  a: StateId,
  b: StateId,
  events: [Text],
  pair: Pair,
  event: Text,
) {
  require leads_to(arrows, a, b, events, pair) and events.size < 1 << 32
  require react(arrows, pair.0, event) is :conflict or react(arrows, pair.1, event) is :conflict
  claim not respond_alike(arrows, a, b)

  one_more(arrows, a, events, event)
  one_more(arrows, b, events, event)
}

// If every pair that was found is settled, no sequence of events can lead to a disagreement.
proof fn always_agree(
  arrows: [Arrow],
  a: StateId,
  b: StateId,
  events: [Text],
  found: Map<Pair, List<Text>>,
) {
  require found.has((a, b))
  require every pair, _ in found {
    every event: Text { is_settled(arrows, pair, event, found) }
  }

  claim agree_on(arrows, a, b, events)

  if events.size > 0 {
    (on_a, on_b) = (react(arrows, a, events[0]), react(arrows, b, events[0]))
    always_agree(arrows, on_a.next(a), on_b.next(b), events[1..], found)
  }
}
