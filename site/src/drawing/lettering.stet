// How a name, an event or a response is set in lines, and how much room those take.
import unicode

// These count the characters that a reader sees, so an accent or an emoji is never split.
const max_shown_chars = 80
const max_line_chars = 26

// The sizes are in pixels, and match those in shapes.css.
pub table Font | size: F64 | line_height: F64 {
  state        | 15.0      | 19.0
  event        | 13.0      | 16.0
  response     | 11.5      | 16.0
}

pub fn Font.width_of(self, lines: [Text]) -> F64 {
  var widest = 0.0
  for line in lines {
    widest = max(widest, unicode.graphemes(line).list().sum(ems_for))
  }

  widest * @size
}

pub fn Font.height_of(self, lines: [Text]) -> F64 { F64(lines.size) * @line_height }

// A line keeps the space that it broke at, so the lines together read as the text does. Only a word
// that's too long for a line is split.
pub fn lines_of(text: Str) -> List<Text> {
  chars = shown_chars(text)
  var lines = List<Text>(), from = 0
  while chars.size - from > max_line_chars {
    space = chars[from..from + max_line_chars + 1].find_last_where(char => char == " ")
    count = if space is some(at) { at + 1 } else { max_line_chars }
    lines.push(chars[from..from + count].join(""))
    from += count
  }

  lines.push(chars[from..].join(""))
  lines
}

// A text that's too long loses its middle, since either end may be what sets it apart.
fn shown_chars(text: Str) -> List<Str> {
  var chars = unicode.graphemes(text).list()
  if chars.size > max_shown_chars {
    half = max_shown_chars / 2
    chars.remove_range(half, chars.size - half)
    chars[half] = "…"
  }

  chars
}

// A generous guess at a character's width, so that a scene can be worked out without a browser.
fn ems_for(shown: Str) -> F64 {
  var ems = 0.0
  for char in shown.chars {
    ems += match char {
      ' ' | 'i' | 'j' | 'l' | 't' | 'f' | 'r' | '.' | ',' => 0.4
      'm' | 'w' | 'M' | 'W' | '@' | '%' => 0.98
      'A'..='Z' => 0.76
      '!'..='~' => 0.64
      'æ' | 'œ' | 'ω' | 'ж' | 'м' | 'ф' | 'ш' | 'щ' | 'ы' | 'ю' | 'љ' | 'њ' => 0.98
      'À'..='\u{52f}' if not unicode.is_upper(char) => 0.72
      '\u{2190}'..='\u{2bff}' | '\u{1f000}'..='\u{1faff}' => 1.4  // Symbols and emoji.
      else => 1.1
    }
  }

  // Its parts are drawn over one another, however many there are.
  min(ems, 2.2)
}
