// Sorts all the states into kinds at once, so that only those of one kind need to be compared.
import ./compare { agree_on, respond_alike }
import ./machine { Arrow, Reaction, Reply, StateId, react }

// Each state's kind. Those with no arrows out are left out, and so are of one kind.
pub type Kinds = Map<StateId, Int>

// How each state that has an arrow out reacts to each event.
type Reactions = Map<StateId, List<Reaction>>

// For each event, a state's reply and the kind of state that it goes on to.
type Outlook = List<(Reply, Int?)>

pub spec fn keeps_alike_together(arrows: [Arrow], kinds: Kinds) -> Bool {
  every a: StateId {
    every b: StateId {
      if respond_alike(arrows, a, b) { kinds.get(a) == kinds.get(b) }
    }
  }
}

// This is Moore's method. Each round looks one event farther ahead, until that splits no kind.
pub fn kinds_of(arrows: [Arrow]) -> Kinds {
  claim keeps_alike_together(arrows, result)

  events = Set.of(arrows.map(arrow => arrow.event)).keys()
  reactions = tabulated(arrows, events)
  var kinds = Kinds()
  for depth in 0..reactions.size {
    // Two states are kept together unless `depth` events are enough to separate them.
    invariant keeps_alike_together(arrows, kinds) and keeps_together_within(arrows, kinds, depth)

    finer = split(reactions, kinds)
    prove every a: StateId {
      every b: StateId {
        if agree_within(arrows, a, b, depth + 1) { finer.get(a) == finer.get(b) }
      }
    } by {
      same_outlook(arrows, events, reactions, kinds, depth, a, b)
    }

    if finer == kinds { break }
    kinds = finer
  }

  kinds
}

spec fn is_table(arrows: [Arrow], events: [Text], reactions: Reactions) -> Bool {
  (every arrow in arrows { reactions.has(arrow.from) }) and every state, row in reactions {
    (any arrow in arrows { arrow.from == state })
      and row.size == events.size
      and every at, reaction in row { reaction == react(arrows, state, events[at]) }
  }
}

fn tabulated(arrows: [Arrow], events: [Text]) -> Reactions {
  claim is_table(arrows, events, result)

  var reactions = Reactions()
  for arrow in arrows {
    if reactions.has(arrow.from) { continue }
    reactions[arrow.from] = events.map(event => react(arrows, arrow.from, event))
  }

  reactions
}

fn outlook(state: StateId, row: [Reaction], kinds: Kinds) -> Outlook {
  row.map(reaction => (reaction.reply(), kinds.get(reaction.next(state))))
}

// A kind is named after the first state that has its outlook.
fn split(reactions: Reactions, kinds: Kinds) -> Kinds {
  claim every state: StateId { result.has(state) == reactions.has(state) }
  claim every a, from_a in reactions {
    every b, from_b in reactions {
      if outlook(a, from_a, kinds) == outlook(b, from_b, kinds) { result.get(a) == result.get(b) }
    }
  }

  var firsts = Map<Outlook, StateId>(), finer = Kinds()
  for state, row in reactions {
    invariant every done: StateId {
      finer.has(done) == (reactions.has(done) and not _rest.has(done))
    }

    invariant every done, its in reactions {
      _rest.has(done) or finer.get(done) == firsts.get(outlook(done, its, kinds))
    }

    finer[state] = firsts.get_or_insert(outlook(state, row, kinds), state)
  }

  finer
}

spec fn keeps_together_within(arrows: [Arrow], kinds: Kinds, depth: Int) -> Bool {
  every a: StateId {
    every b: StateId {
      if agree_within(arrows, a, b, depth) { kinds.get(a) == kinds.get(b) }
    }
  }
}

spec fn agree_within(arrows: [Arrow], a: StateId, b: StateId, depth: Int) -> Bool {
  opaque

  every events: List<Text> { events.size > depth or agree_on(arrows, a, b, events) }
}

proof fn same_outlook(
  arrows: [Arrow],
  events: [Text],
  reactions: Reactions,
  kinds: Kinds,
  depth: Int,
  a: StateId,
  b: StateId,
) {
  require is_table(arrows, events, reactions) and 0 <= depth < 1 << 32
  require keeps_together_within(arrows, kinds, depth) and agree_within(arrows, a, b, depth + 1)
  claim reactions.has(a) == reactions.has(b)
  claim if reactions.has(a) {
    outlook(a, reactions[a], kinds) == outlook(b, reactions[b], kinds)
  }

  prove every event: Text { agree_after(arrows, a, b, event, depth) } by {
    one_event_on(arrows, a, b, event, depth)
  }

  prove every arrow in arrows { agree_after(arrows, a, b, arrow.event, depth) }
}

spec fn agree_after(arrows: [Arrow], a: StateId, b: StateId, event: Str, depth: Int) -> Bool {
  (on_a, on_b) = (react(arrows, a, event), react(arrows, b, event))
  on_a.reply() == on_b.reply() and agree_within(arrows, on_a.next(a), on_b.next(b), depth)
}

// The limit on depth leaves room in a list for one more event.
proof fn one_event_on(arrows: [Arrow], a: StateId, b: StateId, event: Text, depth: Int) {
  require agree_within(arrows, a, b, depth + 1) and 0 <= depth < 1 << 32
  claim agree_after(arrows, a, b, event, depth)

  (next_a, next_b) = (react(arrows, a, event).next(a), react(arrows, b, event).next(b))
  prove agree_on(arrows, a, b, [event])
  prove every rest: List<Text> {
    if rest.size <= depth { agree_on(arrows, next_a, next_b, rest) }
  } by {
    prove agree_on(arrows, a, b, [event] + rest)
  }
}
