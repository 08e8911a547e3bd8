// How labels are written and compared.
import unicode

// Puts text on one line, with single spaces between its words. Pasted text often has no-break
// spaces, which look no different, and byte order marks, which `words` would take for spaces.
pub fn tidy(text: Str) -> Text { unicode.words(text.replace("\u{feff}", "")).join(" ") }

// What a reader sees of a label, which leaves out extra spaces, invisible characters and the way
// that an accent was typed. It's none if nothing shows. Being optional also lets a proof use it
// freely (`stet doc PROVE-MORE.grows`).
pub fn appearance(label: Str) -> Text? {
  // The flags of Scotland and Wales are each a black flag, followed by invisible letters.
  has_flag = label.contains("🏴")
  var shown = ""
  for char in label.chars {
    is_in_flag = has_flag and char is '\u{e0020}'..='\u{e007f}'
    if is_in_flag or not unicode.is_default_ignorable(char) { shown.push_char(char) }
  }

  if shown.is_blank() { none } else { unicode.nfc(tidy(shown)) }
}

pub fn looks_blank(label: Str) -> Bool { appearance(label) is none }
pub spec fn looks_same(a: Str, b: Str) -> Bool { appearance(a) == appearance(b) }

// What every spelling of a name has in common: how it looks, whatever its capitals.
pub fn name_key(name: Str) -> Text? { unicode.name_key(try appearance(name)) }

pub spec fn is_same_name(a: Str, b: Str) -> Bool { name_key(a) == name_key(b) }

// An arrow with this response gives a tester nothing to see.
pub const no_response = "no response"

pub spec fn is_silent(response: Str) -> Bool {
  opaque

  is_same_name(response, no_response)
}
