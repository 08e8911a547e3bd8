// Renames an event on a diagram's arrows.
import ./machine { Arrow }

pub fn renamed(arrows: [Arrow], event: Str, name: Str) -> List<Arrow> {
  arrows.map(arrow => if arrow.event == event { Arrow { ..arrow, event: name } } else { arrow })
}
