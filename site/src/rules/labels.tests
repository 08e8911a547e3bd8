// The claims about names share these functions with the code, so a slip here would leave them true.

test tidy {
  "Check out"                       => "Check out"
  " check \t\r\n out "              => "check out"
  "check\u{a0}out"                  => "check out"
  "\u{feff}check \u{3000}out\u{a0}" => "check out"
  " \u{a0}"                         => ""
}

expect appearance(" Cafe\u{301}\u{a0} o\u{ad}pen") == "Café open"

test "capitals, extra spaces and the way that an accent was typed don't make another name" {
  spelling = each("CAFÉ OPEN", "  café   open ", "café \u{a0}open", "cafe\u{301} open")
  expect name_key(spelling) == name_key("Café open")
}

test "anything else does" {
  other = each("Caféopen", "Cafe open", "Café open!", "Café-open", "open Café", "Café", "")
  expect name_key(other) != name_key("Café open")
}

expect name_key(each("", " \n", "\u{a0}", "\u{200b}", " \u{2060} ")) is none

// A file's labels are tidied again when it's opened, so it relies on this.
test "tidying keeps a name the same name, and tidying again changes nothing" (text: Text) {
  expect name_key(tidy(text)) == name_key(text)
  expect tidy(tidy(text)) == tidy(text)
}

test "no character that Unicode calls invisible makes a name, or another name, wherever it is" {
  for code in 0..0x110000 {
    unseen = Char.of(u32(code)) else continue
    if not unicode.is_default_ignorable(unseen) { continue }
    expect name_key("{unseen} {unseen}") is none
    for (before, after) in [("", "é b"), ("e", "\u{301} b"), ("é ", " b"), ("é b", "")] {
      expect name_key("{before}{unseen}{after}") == name_key("é b")
    }
  }
}

test "flags that differ only by invisible letters are different names" {
  scotland = "🏴\u{e0067}\u{e0062}\u{e0073}\u{e0063}\u{e0074}\u{e007f}"
  wales = "🏴\u{e0067}\u{e0062}\u{e0077}\u{e006c}\u{e0073}\u{e007f}"
  expect name_key(scotland) != name_key(wales)
}

test "a label keeps the invisible characters that shape an emoji or a word" {
  label = each("👩\u{200d}💻", "می\u{200c}خواهم")
  expect tidy(label) == label
}
