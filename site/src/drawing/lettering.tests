expect lines_of("pay") == ["pay"]
expect lines_of("é".repeat(26)) == ["é".repeat(26)]
expect lines_of("é".repeat(27)) == ["é".repeat(26), "é"]
expect lines_of("{"a".repeat(26)} b") == ["{"a".repeat(26)} ", "b"]

expect lines_of("payment received from customer [in full]")
  == ["payment received from ", "customer [in full]"]

type WordLength = Int where 1 <= it <= 40

test "the lines are short, and have all of a text, or else both its ends" (
  lengths: List<WordLength>,
) {
  text = lengths.map(length => "0123456789".repeat(4).first_bytes(length) + "x").join(" ") + "."
  lines = lines_of(text)
  expect lines.all(line => 1 <= line.trim().char_count() <= 26)
  expect lines.join("")
    == if text.size <= 80 { text } else { "{text[..40]}…{text[text.size - 39..]}" }
}
