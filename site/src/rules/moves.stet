// The steps that scripts are made of.
import ./diagram { Diagram }
import ./findings { Trigger }
import ./labels { is_silent, no_response }
import ./machine { Arrow, ArrowId, Reply, StateId, react }

// An event that's sent in a state, with the response to expect and the state that follows. It has
// no arrow if the state ignores the event on purpose.
pub data Move { from: StateId, event: Text, response: Text, to: StateId, arrow: ArrowId? }

// A script begins at the start, whether it's ordinary or Thorough.
pub type Script = List<Move>

pub fn along(arrow: Arrow) -> Move {
  Move {
    from: arrow.from,
    event: arrow.event,
    response: arrow.response,
    to: arrow.to,
    arrow: arrow.id,
  }
}

pub fn ignoring(state: StateId, event: Str) -> Move {
  Move { from: state, event, response: no_response, to: state, arrow: none }
}

// The event has one arrow in this state, or else it's on some other arrow and is ignored here.
pub spec fn may_send(arrows: [Arrow], ignored: [Trigger], state: StateId, event: Text) -> Bool {
  match react(arrows, state, event) {
    :follows(_) => true
    :unhandled => ignored.has(Trigger { state, event })
      and any arrow in arrows { arrow.event == event }
    :conflict => false
  }
}

// So of a diagram's events, a script may send just those that Problems doesn't flag.
pub proof fn sends_what_is_not_flagged(diagram: Diagram, trigger: Trigger) {
  require diagram.states.has(trigger.state)
    and any arrow in diagram.arrows { arrow.event == trigger.event }
  claim if findings.ignored(diagram) returns marks and findings.flagged(diagram) returns flags {
    may_send(diagram.arrows, marks, trigger.state, trigger.event)
      == (not flags.has(trigger)
        and react(diagram.arrows, trigger.state, trigger.event) is not :conflict)
  }
}

// Its event may be sent, and the diagram does just what it says.
pub spec fn is_move(arrows: [Arrow], ignored: [Trigger], move: Move) -> Bool {
  may_send(arrows, ignored, move.from, move.event) and match react(arrows, move.from, move.event) {
    :follows(arrow) =>
      move.arrow == arrow.id and move.response == arrow.response and move.to == arrow.to
    else => move.arrow is none and move.response == no_response and move.to == move.from
  }
}

// Each move begins where the one before it ended.
pub spec fn is_script(arrows: [Arrow], ignored: [Trigger], start: StateId, script: [Move]) -> Bool {
  every i, move in script {
    is_move(arrows, ignored, move) and move.from == if i == 0 { start } else { script[i - 1].to }
  }
}

// What a tester expects to see.
pub spec fn Move.reply(self) -> Reply {
  if is_silent(@response) { :silence } else { :response(@response) }
}
