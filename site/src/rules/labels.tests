// The claims about names share these functions with the code, so a slip here would leave them true.

test tidy {
  "Check out"                       => "Check out"
  " check \t\r\n out "              => "check out"
  "check\u{a0}out"                  => "check out"
  "\u{feff}check \u{3000}out\u{a0}" => "check out"
  " \u{a0}"                         => ""
}

test "capitals, extra spaces and the way that an accent was typed don't make another name" {
  spelling = each("CAFÉ OPEN", "  café   open ", "café \u{a0}open", "cafe\u{301} open")
  expect name_key(spelling) == name_key("Café open")
}

test "anything else does" {
  other = each("Caféopen", "Cafe open", "Café open!", "Café-open", "open Café", "Café", "")
  expect name_key(other) != name_key("Café open")
}

expect name_key(each("", " \n", "\u{a0}", "\u{200b}", " \u{2060} ")) is none

// A file's labels are tidied again when it's opened, so it relies on this.
test "tidying keeps a name the same name, and tidying again changes nothing" (text: Text) {
  expect name_key(tidy(text)) == name_key(text)
  expect tidy(tidy(text)) == tidy(text)
}
