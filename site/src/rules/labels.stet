// How the names of states and events are written and compared.
import unicode

// Puts text on one line, with single spaces between its words. Pasted text often has no-break
// spaces, which look no different.
pub fn tidy(text: Str) -> Text { unicode.words(text).join(" ") }

// What every spelling of a name has in common, whatever its capitals and extra spaces. A blank name
// has none. Being optional also lets a proof use it freely (`stet doc PROVE-MORE.grows`).
pub fn name_key(name: Str) -> Text? {
  if name.is_blank() { none } else { unicode.name_key(tidy(name)) }
}

pub spec fn is_same_name(a: Str, b: Str) -> Bool { name_key(a) == name_key(b) }
