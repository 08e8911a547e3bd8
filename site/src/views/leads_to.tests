import test_tabs { BrowserTab, css, open_tab }
import ./steps { add_arrow, choose_tab, download, draw }

with test_tabs

// "→" points right, so each first label has to be to the left of its second, or else above it.
fn expect_forward(tab: BrowserTab, parent: Str, count: Int) {
  firsts = tab.bounding_boxes(css("{parent} .from"))
  seconds = tab.bounding_boxes(css("{parent} .to"))
  expect firsts.size == count and seconds.size == count
  for at, first in firsts {
    second = seconds[at]
    expect first.x + first.width < second.x or first.y + first.height <= second.y + 1.0
  }
}

test "with Hebrew names, a heading points at its end, and a conflict's rows at their states" {
  set_time_limit(120s)
  tab = open_tab("/")
  draw(tab, [("סל", "שלם", "קבלה", "שולם")])
  expect tab.texts(css(".heading strong")) == ["סל → שולם"]
  expect_forward(tab, ".heading", 1)
  expect download(tab, "Download Markdown").contains("\n## Script 1: סל → שולם\n")

  add_arrow(tab, "סל", "שלם", "שגיאה", "סל")
  choose_tab(tab, "Problems")
  expect tab.texts(css(".conflict .choice > span")) == ["קבלה → שולם", "שגיאה → סל"]
  expect_forward(tab, ".conflict", 2)
}
