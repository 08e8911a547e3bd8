// What has been found in the open diagram.
import ../rules/findings
import ./document

pub live gaps = findings.gaps(document.current)
pub live ignored = findings.ignored(document.current)
pub live conflicts = findings.conflicts(document.arrows)
pub live unreachable = findings.unreachable(document.current)
pub live problem_count = @gaps.size + @conflicts.size + @unreachable.size

pub live reachable_gap_count = @gaps.count(gap => not @unreachable.has(gap.state))
pub live gaps_by_state = @gaps.group_by(gap => gap.state)
