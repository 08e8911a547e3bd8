// Sorts all the states into kinds at once, so that only those of one kind need to be compared.
import ./compare { agree_on, respond_alike }
import ./machine { Arrow, Reply, StateId, react }

// Each state's kind. Those that only ever give silence are left out, and so are of one kind,
// whether they have silent arrows or none.
pub type Kinds = Map<StateId, Int>

// What each state that has an arrow out does with each event.
type Reactions = Map<StateId, List<Outcome>>

// A reply, and the state that follows it.
type Outcome = (Reply, StateId)

// For each event, a state's reply and the kind of state that it goes on to.
type Outlook = List<(Reply, Int?)>

pub spec fn keeps_alike_together(arrows: [Arrow], kinds: Kinds) -> Bool {
  every a: StateId {
    every b: StateId {
      if respond_alike(arrows, a, b) { kinds.get(a) == kinds.get(b) }
    }
  }
}

// This is Moore's method. Each round looks one event farther ahead, until that splits no kind.
pub fn kinds_of(arrows: [Arrow]) -> Kinds {
  claim keeps_alike_together(arrows, result)

  events = Set.of(arrows.map(arrow => arrow.event)).keys()
  reactions = tabulated(arrows, events)
  var kinds = Kinds()
  for depth in 0..reactions.size {
    // Two states are kept together unless `depth` events are enough to separate them.
    invariant keeps_alike_together(arrows, kinds) and keeps_together_within(arrows, kinds, depth)

    finer = split(reactions, kinds)
    prove every a: StateId {
      every b: StateId {
        if agree_within(arrows, a, b, depth + 1) { finer.get(a) == finer.get(b) }
      }
    } by {
      same_outlook(arrows, events, reactions, kinds, depth, a, b)
    }

    if finer == kinds { break }
    kinds = finer
  }

  kinds
}

spec fn is_table(arrows: [Arrow], events: [Text], reactions: Reactions) -> Bool {
  (every arrow in arrows { reactions.has(arrow.from) }) and every state, row in reactions {
    (any arrow in arrows { arrow.from == state }) and is_row(arrows, state, events, row)
  }
}

fn tabulated(arrows: [Arrow], events: [Text]) -> Reactions {
  claim is_table(arrows, events, result)

  var reactions = Reactions()
  for at, arrow in arrows {
    invariant every done in arrows[..at] { reactions.has(done.from) }

    if reactions.has(arrow.from) { continue }
    reactions[arrow.from] = row_for(arrows, arrow.from, events)
  }

  reactions
}

fn row_for(arrows: [Arrow], state: StateId, events: [Text]) -> List<Outcome> {
  claim is_row(arrows, state, events, result)

  var row = List<Outcome>()
  for event in events {
    reaction = react(arrows, state, event)
    row.push((reaction.seen(), reaction.next(state)))
  }

  row
}

spec fn is_row(arrows: [Arrow], state: StateId, events: [Text], row: [Outcome]) -> Bool {
  row.size == events.size and every at, cell in row {
    cell.0 == react(arrows, state, events[at]).reply()
      and cell.1 == react(arrows, state, events[at]).next(state)
  }
}

fn outlook(row: [Outcome], kinds: Kinds) -> Outlook {
  row.map(((reply, next)) => (reply, kinds.get(next)))
}

// Whether it's the outlook of a state that has no arrows out.
fn is_all_silence(ahead: Outlook) -> Bool {
  ahead.all(((reply, kind)) => reply is :silence and kind is none)
}

// A kind is named after the first state that has its outlook.
fn split(reactions: Reactions, kinds: Kinds) -> Kinds {
  claim every state: StateId { result.has(state) == has_kind(reactions, kinds, state) }
  claim every a, from_a in reactions {
    every b, from_b in reactions {
      if outlook(from_a, kinds) == outlook(from_b, kinds) { result.get(a) == result.get(b) }
    }
  }

  var firsts = Map<Outlook, StateId>(), finer = Kinds()
  for state, row in reactions {
    invariant every done: StateId {
      finer.has(done) == (has_kind(reactions, kinds, done) and not _rest.has(done))
    }

    invariant every done, its in reactions {
      _rest.has(done) or finer.get(done) == firsts.get(outlook(its, kinds))
    }

    invariant every known, _ in firsts { not is_all_silence(known) }

    ahead = outlook(row, kinds)
    if not is_all_silence(ahead) { finer[state] = firsts.get_or_insert(ahead, state) }
  }

  finer
}

spec fn has_kind(reactions: Reactions, kinds: Kinds, state: StateId) -> Bool {
  reactions.has(state) and not is_all_silence(outlook(reactions[state], kinds))
}

spec fn keeps_together_within(arrows: [Arrow], kinds: Kinds, depth: Int) -> Bool {
  every a: StateId {
    every b: StateId {
      if agree_within(arrows, a, b, depth) { kinds.get(a) == kinds.get(b) }
    }
  }
}

spec fn agree_within(arrows: [Arrow], a: StateId, b: StateId, depth: Int) -> Bool {
  opaque

  every events: List<Text> { events.size > depth or agree_on(arrows, a, b, events) }
}

proof fn same_outlook(
  arrows: [Arrow],
  events: [Text],
  reactions: Reactions,
  kinds: Kinds,
  depth: Int,
  a: StateId,
  b: StateId,
) {
  require is_table(arrows, events, reactions) and 0 <= depth < 1 << 32
  require keeps_together_within(arrows, kinds, depth) and agree_within(arrows, a, b, depth + 1)
  require every state, _ in kinds { reactions.has(state) }
  claim has_kind(reactions, kinds, a) == has_kind(reactions, kinds, b)
  claim if reactions.has(a) and reactions.has(b) {
    outlook(reactions[a], kinds) == outlook(reactions[b], kinds)
  }

  prove every event: Text { agree_after(arrows, a, b, event, depth) } by {
    one_event_on(arrows, a, b, event, depth)
  }

  prove every event in events { agree_after(arrows, a, b, event, depth) }

  // One may have silent arrows where the other has none, and so be alone in the table.
  kind_needs_a_sign(arrows, events, reactions, kinds, a)
  kind_needs_a_sign(arrows, events, reactions, kinds, b)
}

// A state has a kind just when some event gets a reply from it, or leads to a state that has one.
proof fn kind_needs_a_sign(
  arrows: [Arrow],
  events: [Text],
  reactions: Reactions,
  kinds: Kinds,
  state: StateId,
) {
  require is_table(arrows, events, reactions) and (reactions.has(state) or not kinds.has(state))
  claim has_kind(reactions, kinds, state) == any event in events {
    react(arrows, state, event).reply() != Reply.silence
      or kinds.has(react(arrows, state, event).next(state))
  }
}

spec fn agree_after(arrows: [Arrow], a: StateId, b: StateId, event: Str, depth: Int) -> Bool {
  (on_a, on_b) = (react(arrows, a, event), react(arrows, b, event))
  on_a.reply() == on_b.reply() and agree_within(arrows, on_a.next(a), on_b.next(b), depth)
}

// The limit on depth leaves room in a list for one more event.
proof fn one_event_on(arrows: [Arrow], a: StateId, b: StateId, event: Text, depth: Int) {
  require agree_within(arrows, a, b, depth + 1) and 0 <= depth < 1 << 32
  claim agree_after(arrows, a, b, event, depth)

  (next_a, next_b) = (react(arrows, a, event).next(a), react(arrows, b, event).next(b))
  prove agree_on(arrows, a, b, [event])
  prove every rest: List<Text> {
    if rest.size <= depth { agree_on(arrows, next_a, next_b, rest) }
  } by {
    prove agree_on(arrows, a, b, [event] + rest)
  }
}
