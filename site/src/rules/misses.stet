// The wrong turns that can't be caught, as the page lists them.
import ./machine { StateId }
import ./wrong_turns { WrongTurn }

pub table Reason | words: Str {
  look_alikes    | "The two states are look-alikes."
  flagged_event  | "It would take a flagged event."
}

// How many wrong turns would leave the feature in `wrong` in place of `right`, unnoticed.
pub data Miss { right: StateId, wrong: StateId, count: Int, reason: Reason }

// If two states aren't alike, some events would show the wrong turn. Since no script can, one of
// those events must be flagged.
pub fn misses(missed: [WrongTurn], alike_groups: [List<StateId>]) -> List<Miss> {
  missed.group_by(turn => (turn.right, turn.wrong)).map(((right, wrong), turns) => {
    are_alike = alike_groups.any(group => group.has(right) and group.has(wrong))
    Miss {
      right,
      wrong,
      count: turns.size,
      reason: if are_alike { :look_alikes } else { :flagged_event },
    }
  })
}
