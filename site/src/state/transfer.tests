import test_tabs { open_tab }

with test_tabs

test "every script is copied, and the download says the same" {
  tab = open_tab("/")
  tab.click("Export")
  tab.click("Copy as a checklist")
  copied = tab.copied() else ""
  expect copied.lines().count(line => line.contains("[ ]")) == 16
  expect copied.contains(
    "## Script 4: Basket → Cancelled\n\nStart in Basket.\n\n1. [ ] Send “check out”"
  )
  expect copied.contains("3. [ ] Send “ship”. Expect “tracking sent”, and to be in Shipped.")
  tab.click("Export")
  tab.click("Download Markdown")
  expect tab.downloads().map(file => (file.name, file.text())) == [("Online order.md", copied)]
}

test "the spreadsheet has a row for each step" {
  tab = open_tab("/")
  tab.click("Export")
  tab.click("Download CSV")
  text = tab.downloads()[0].text()
  expect text.lines().size == 17
  expect text.contains("2,4,Payment failed,pay,receipt sent,Paid,")
}
