// What a diagram's arrows mean: how a state reacts to an event, and to a sequence of them.
import json { Json }
import ./labels { is_silent, name_key, no_response }

pub type StateId = Int
pub type ArrowId = Int

pub data Arrow is Json { key id: ArrowId, from: StateId, event: Text, response: Text, to: StateId }

// What a state does with an event, by whether it has no arrow for it, one, or several.
pub type Reaction = unhandled | follows(Arrow) | conflict

// The part of a reaction that a tester can see, which leaves out where the arrow leads. Silence is
// the same whether it comes from a silent arrow or from no arrow.
pub type Reply = silence | response(Text) | conflict

pub fn arrows_for(arrows: [Arrow], state: StateId, event: Str) -> List<Arrow> {
  arrows.filter(arrow => arrow.from == state and arrow.event == event)
}

pub fn react(arrows: [Arrow], state: StateId, event: Str) -> Reaction {
  claim (result is :unhandled)
    == every arrow in arrows { arrow.from != state or arrow.event != event }
  claim (result is :conflict)
    == (arrows.count(arrow => arrow.from == state and arrow.event == event) > 1)

  claim if result is :follows(taken) {
    arrows.has(taken) and taken.from == state and taken.event == event
  }

  // An arrow is followed only if there's no other that could have been.
  claim if result is :follows(taken) {
    every arrow in arrows {
      arrow == taken or arrow.from != state or arrow.event != event
    }
  }

  match arrows_for(arrows, state, event) {
    [] => :unhandled
    [only] => :follows(only)
    else => :conflict
  }
}

pub spec fn Arrow.reply(self) -> Reply {
  if is_silent(@response) { :silence } else { :response(@response) }
}

pub spec fn Reaction.reply(self) -> Reply {
  match self {
    :unhandled => :silence
    :follows(arrow) => arrow.reply()
    :conflict => :conflict
  }
}

// The claims can't call this one, since a proof doesn't know that it returns.
pub fn Reaction.seen(self) -> Reply {
  claim result == @reply()

  match self {
    :follows(arrow) if name_key(arrow.response) != name_key(no_response) =>
      :response(arrow.response)
    :follows(_) | :unhandled => :silence
    :conflict => :conflict
  }
}

// Telling whether an arrow is silent is slow, so this doesn't ask when two have the same words.
pub fn Reaction.replies_like(self, other: Reaction) -> Bool {
  claim result == (@reply() == other.reply())

  if self is :follows(a) and other is :follows(b) and a.response == b.response { return true }
  @seen() == other.seen()
}

// Without a single arrow to follow, the machine stays where it is.
pub fn Reaction.next(self, state: StateId) -> StateId {
  if self is :follows(arrow) { arrow.to } else { state }
}

// What a tester sees who begins in `state` and sends each of `events` in turn.
pub spec fn replies(arrows: [Arrow], state: StateId, events: [Text]) -> [Reply] {
  if events.size == 0 { return [] }
  reaction = react(arrows, state, events[0])
  [reaction.reply()] + replies(arrows, reaction.next(state), events[1..])
}

// Where that tester ends up.
pub spec fn state_after(arrows: [Arrow], state: StateId, events: [Text]) -> StateId {
  claim Int.min_value() <= result <= Int.max_value()

  if events.size == 0 { return state }
  state_after(arrows, react(arrows, state, events[0]).next(state), events[1..])
}

// The other claims all go by `reply` and `next`, so this ties those to the arrows.
pub proof fn only_a_lone_arrow_responds(arrows: [Arrow], state: StateId, event: Text) {
  spec seen = replies(arrows, state, [event])
  spec reached = state_after(arrows, state, [event])
  claim match arrows.filter(arrow => arrow.from == state and arrow.event == event) {
    [] => seen == [Reply.silence] and reached == state
    [only] if is_silent(only.response) => seen == [Reply.silence] and reached == only.to
    [only] => seen == [Reply.response(only.response)] and reached == only.to
    else => seen == [Reply.conflict]
  }
}

pub proof fn one_more(arrows: [Arrow], state: StateId, events: [Text], event: Text) {
  spec reached = state_after(arrows, state, events)
  spec reaction = react(arrows, reached, event)
  claim replies(arrows, state, events + [event])
    == replies(arrows, state, events) + [reaction.reply()]
  claim state_after(arrows, state, events + [event]) == reaction.next(reached)

  if events.size > 0 {
    one_more(arrows, react(arrows, state, events[0]).next(state), events[1..], event)
  }
}

// The reaction to each of `events` in turn, for the page to show.
pub fn follow(arrows: [Arrow], state: StateId, events: [Text]) -> List<Reaction> {
  claim result.map(reaction => reaction.reply()) == replies(arrows, state, events)
  claim every at, reaction in result {
    reaction == react(arrows, state_after(arrows, state, events[..at]), events[at])
  }

  var reactions = List<Reaction>(), here = state
  for at, event in events {
    invariant reactions.map(done => done.reply()) + replies(arrows, here, events[at..])
      == replies(arrows, state, events)
    invariant reactions.size == at and here == state_after(arrows, state, events[..at])

    proof one_more(arrows, state, events[..at], event)
    reaction = react(arrows, here, event)
    here = reaction.next(here)
    reactions.push(reaction)
  }

  reactions
}
