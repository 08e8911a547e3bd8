// Earlier versions of the page accepted invisible labels, and names that looked the same. Those are
// relabeled as a save or a file is read, so that nobody loses a diagram over one.
import unicode
import ./diagram { Diagram }
import ./labels { looks_blank }

// What the first version compared names by. No version accepted a label whose key is empty.
pub fn old_key(name: Str) -> Text { unicode.name_key(name.words().list().join(" ")) }

pub fn visible(label: Str) -> Text {
  if looks_blank(label) { "(blank)" } else { label }
}

pub fn free_name(diagram: Diagram, wanted: Str) -> Text {
  var name = visible(wanted)
  while diagram.state_named(name) is not none { name.add(" (another)") }
  name
}
