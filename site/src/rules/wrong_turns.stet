// What a wrong turn is, and what it takes to catch one.
import ./findings { Trigger }
import ./machine { Arrow, StateId, react }
import ./moves { Move, may_send }
import ./routes { is_reachable }

// A feature that gives the right response to `event` in the state `from`, but is then always in
// the state `wrong`, and not in `right`.
pub data WrongTurn { from: StateId, event: Text, right: StateId, wrong: StateId }

pub spec fn is_wrong_turn(
  arrows: [Arrow],
  ignored: [Trigger],
  start: StateId,
  turn: WrongTurn,
) -> Bool {
  is_reachable(arrows, start, turn.from)
    and may_send(arrows, ignored, turn.from, turn.event)
    and turn.right == react(arrows, turn.from, turn.event).next(turn.from)
    and is_reachable(arrows, start, turn.wrong)
    and turn.wrong != turn.right
}

// Where such a feature goes, from the state that it's really in.
pub spec fn WrongTurn.next(self, arrows: [Arrow], actual: StateId, event: Text) -> StateId {
  if actual == @from and event == @event {
    @wrong
  } else {
    react(arrows, actual, event).next(actual)
  }
}

// Some step's response isn't what the script expects, on a feature that's really in `actual`.
pub spec fn catches(arrows: [Arrow], script: [Move], turn: WrongTurn, actual: StateId) -> Bool {
  if script.size == 0 { return false }
  react(arrows, actual, script[0].event).reply() != script[0].reply()
    or catches(arrows, script[1..], turn, turn.next(arrows, actual, script[0].event))
}
