import test_tabs { css, open_tab }
import ./steps { add_arrow, label_arrow, table_rows }

with test_tabs

test "the table says what each state does with each event" {
  tab = open_tab("/")
  tab.click("File")
  tab.click("Example: Turnstile")
  add_arrow(tab, "Locked", "name", "beeps", "Locked")
  tab.click("Table")
  expect tab.texts(css(".state-table thead th")) == ["State", "coin", "push", "name"]
  expect table_rows(tab, ".state-table") == [
    "Locked | unlocks → Unlocked | holds firm → Locked | beeps → Locked",
    "Unlocked | coin returned → Unlocked | turns and locks → Locked | unhandled",
  ]
}

test "an ignored event can be flagged again, and then given an arrow" {
  tab = open_tab("/")
  tab.click("Table")
  tab.click("pay in Basket: ignored")
  tab.click("Flag it as unhandled")
  expect tab.texts(css(".badge.warning")) == ["4"]
  tab.click("pay in Basket: unhandled")
  tab.click("Draw its arrow")
  label_arrow(tab, "pay", "too soon")
  expect table_rows(tab, ".state-table")[0].contains("| too soon → Basket | ignored")
}
