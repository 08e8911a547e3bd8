import test_tabs { BrowserTab, css, open_blank_tab, open_tab }
import ../rules/samples { diagram_of }
import ./steps { add_arrow, choose_tab, download, draw, load, open_with }

with test_tabs

// "→" points right, so each first label has to be to the left of its second, or else above it.
fn expect_forward(tab: BrowserTab, parent: Str, count: Int) {
  firsts = tab.bounding_boxes(css("{parent} .from"))
  seconds = tab.bounding_boxes(css("{parent} .to"))
  expect firsts.size == count and seconds.size == count
  for at, first in firsts {
    second = seconds[at]
    expect first.x + first.width < second.x or first.y + first.height <= second.y + 1.0
  }
}

test "with Hebrew names, a heading points at its end, and a conflict's rows at their states" {
  set_time_limit(120s)
  tab = open_tab("/")
  draw(tab, [("סל", "שלם", "קבלה", "שולם")])
  expect tab.texts(css(".heading strong")) == ["סל → שולם"]
  expect_forward(tab, ".heading", 1)
  expect download(tab, "Download Markdown").contains("\n## Script 1: סל → שולם\n")

  add_arrow(tab, "סל", "שלם", "שגיאה", "סל")
  choose_tab(tab, "Problems")
  expect tab.texts(css(".conflict .choice > span")) == ["קבלה → שולם", "שגיאה → סל"]
  expect_forward(tab, ".conflict", 2)
}

// The last three have the invisible marks of direction that pasted text can bring, left unpaired.
const labels: List<Text> = [
  "Paid",
  "שולם",
  "مدفوع",
  "404",
  "SMS נשלח",
  "נשלח SMS",
  "ממתין לאישור התשלום מחברת האשראי של הלקוח לפני המשלוח",
  "\u{202e}mirrored",
  "סל\u{2067}",
  "\u{2069}\u{202b}בוטל",
]

test "a heading points at its end, whatever the two names are written in" {
  set_time_limit(120s)
  start = labels[each(0..labels.size)]
  tab = open_with(diagram_of(labels.map(end => (start[..], end[..], "ok", end[..]))))
  tab.click("Short")
  expect_forward(tab, ".heading", tab.count(css(".script")))
  expect tab.count(css(".script")) >= labels.size - 1
}

test "a conflict's rows point at their states, whatever those and the responses are written in" {
  set_time_limit(120s)
  rows = labels.flat_map(response => labels.map(next => ("Open", "pay", response[..], next[..])))
  tab = open_blank_tab()
  tab.set_language(each("en", "he"))
  tab.visit("/")
  load(tab, diagram_of(rows))
  choose_tab(tab, "Problems")
  expect_forward(tab, ".conflict", rows.size)
}
