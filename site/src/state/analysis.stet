// What has been found in the open diagram.
import ../rules/findings
import ./document

pub live flagged = findings.flagged(document.current)
pub live ignored = findings.ignored(document.current)
pub live conflicts = findings.conflicts(document.arrows)
pub live unreachable = findings.unreachable(document.current)
pub live problem_count = @flagged.size + @conflicts.size + @unreachable.size

pub live reachable_flag_count = @flagged.count(flag => not @unreachable.has(flag.state))
pub live flagged_by_state = @flagged.group_by(flag => flag.state)
