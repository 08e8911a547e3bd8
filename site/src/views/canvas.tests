import test_tabs { css, open_tab }

with test_tabs

test "the first screen draws the order example" {
  tab = open_tab("/")
  expect tab.texts(css(".state .name")) == [
    "Basket", "Awaiting payment", "Payment failed", "Paid", "Shipped", "Delivered", "Refunded",
    "Cancelled",
  ]
  expect tab.count(css(".arrow")) == 12
  expect tab.texts(css("[aria-label='ship from Paid to Shipped'] > text"))
    == ["ship", "tracking sent"]
  expect tab.texts(css(".state:has(.start) .name")) == ["Basket"]
}

test "zooming enlarges the boxes, and Fit brings them back" {
  tab = open_tab("/")
  paid = css("[aria-label='State Paid'] > rect")
  fitted = tab.bounding_box(paid)
  tab.click("Zoom in")
  expect tab.bounding_box(paid).width > fitted.width * 1.2
  tab.click("Fit to window")
  expect tab.bounding_box(paid) == fitted
}
