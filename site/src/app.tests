import test_tabs { css, open_blank_tab, open_tab }
import ./views/steps { state }

with test_tabs

test "on a phone, the whole diagram fits above the panel, and a tap selects" {
  tab = open_blank_tab()
  tab.add_touch_screen()
  tab.resize(390, 800)
  tab.visit("/")
  expect not tab.overflows_horizontally(css("html"))
  panel = tab.bounding_box(css(".panel"))
  for box in tab.bounding_boxes(css(".state > rect")) {
    expect box.x >= 0.0 and box.x + box.width <= 390.0 and box.y + box.height <= panel.y
  }

  tab.tap(state("Paid"))
  expect tab.texts(css(".selection strong")) == ["Paid"]
}

test "clicking and typing at random never breaks the page" {
  set_time_limit(120s)
  open_tab("/").run_random_steps(80)
}
